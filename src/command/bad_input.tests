// Files that are refused, and the message for each.
import server/scenarios { CommandResult, run_command, write_file }
import ../csv_text { header }
import ../exports { Entry, Style, export }
import ../main { bad_kind, hint, refusal, run_on, time_rule, with_tool, wrong_width }

test "a mistake in any file means that there's no report" with scenarios {
  with_tool(() => {
    write_file("bad.csv", header + "denny,person,Ann,approve-payments,,\n")
    expect run_command("members.csv rules.csv bad.csv")
      == CommandResult { exit_code: 1, stderr: "roles: bad.csv:2: {bad_kind}\n" }

    expect run_command("members.csv rules.csv gone.csv")
      == refusal(`"gone.csv": no such file or folder`)

    write_file("latin.csv", concat([header, "deny,person,Ren", [0xe9], ",pay,,\n"]))
    expect run_command("members.csv latin.csv rules.csv")
      == refusal(`"latin.csv": it isn't UTF-8 text`)
  })
}

const name_rule = "must be a name, on one line and without control characters"

// Each mistake replaces a row's cells from `column` on. A bar separates the cells.
table Mistake      | column: Size | cells: Str {
  no_kind          | 0            | ""
  indented_hash    | 0            | " #deny"
  bad_subject_type | 1            | "people"
  no_subject       | 2            | " "
  escape           | 3            | "a\u{1b}[2J"
  no_offset        | 4            | "2024-01-01T10:00:00"
  fraction         | 5            | "2025-01-01T10:00:00.0000000001Z"
  empty_span       | 4            | "2024-01-01|2024-01-01T01:00:00+01:00"
  extra_cell       | 2            | "Lee, Ann"
}

fn Mistake.message(self) -> Text {
  match self {
    :no_kind | :indented_hash => bad_kind
    :bad_subject_type => "'subject_type' must be person or group"
    :no_subject => "'subject' {name_rule}"
    :escape => "'target' {name_rule}"
    :no_offset => "'from' {time_rule}"
    :fraction => "'until' {time_rule}"
    :empty_span => "'until' must be later than 'from', since a span excludes its end"
    :extra_cell => wrong_width
  }
}

test "a bad row anywhere stops the run, and the first one is reported" (
  before: List<Entry>,
  bad: (Entry, Mistake),
  after: List<(Entry, Mistake?)>,
  styles: [Style; 3],
) with scenarios {
  entries = before + [bad.0] + after.map(pair => pair.0)
  var mistakes: List<Mistake?> = before.map(_ => none)
  mistakes.push(bad.1)
  mistakes.append(after.map(pair => pair.1))
  written = export(entries, styles, at => {
    var cells = entries[at].cells()
    if mistakes[at] is some(mistake) {
      for offset, cell in mistake.cells.split('|').list() { cells[mistake.column + offset] = cell }
    }

    cells
  })

  var errors = List<(Int, Text)>()
  for at, entry in entries {
    mistake = mistakes[at] else continue
    starts_with_hash = styles[entry.file].line(entry.cells()).starts_with("#")
    message = mistake.message() + if starts_with_hash { hint } else { "" }
    errors.push((entry.file, "roles: {written.places[at]}: {message}\n"))
  }

  errors.sort_by(((file, _)) => file)
  with_tool(() => {
    expect run_on(written) == CommandResult { exit_code: 1, stderr: errors[0].1 }
  })
}
