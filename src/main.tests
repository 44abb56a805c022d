// These tests run the real main on a simulated machine.
import server/scenarios { CommandResult, run_command, write_file }
import ./answers { Asked, conflicts_in }
import ./audit { expect_true_chains, read_report }
import ./exports { Entry, Export, Style, export }
import ./helpers { Row }
import ./model { Draft, day, membership_warnings, report_headings }
import ./spans { open_end, open_start }

const members: [u8] = embed "../example/members.csv"
const rules: [u8] = embed "../example/rules.csv"
const example_report: [u8] = embed "../example/report.txt"
const header = "kind,subject_type,subject,target,from,until\n"

fn with_tool(scene: fn()) {
  scenarios.run(main, autostart: false, () => {
    write_file("members.csv", members)
    write_file("rules.csv", rules)
    scene()
  })
}

// Runs the command with this text as a.csv.
fn run_on_text(text: Str, arguments: Str = "a.csv") -> CommandResult {
  var outcome = CommandResult {}
  with_tool(() => {
    write_file("a.csv", text)
    outcome = run_command(arguments)
  })

  outcome
}

// The file is missing, so any other message shows that the options were refused before it was read.
fn run_without_file(options: Str) -> CommandResult { run_on_text("", "gone.csv {options}") }

fn answer(lines: Str) -> CommandResult { CommandResult { stdout: "{lines}\n" } }

fn bad_line(line: Int, message: Str) -> CommandResult {
  CommandResult { exit_code: 1, stderr: "roles: a.csv:{line}: {message}\n" }
}

fn refusal(message: Str) -> CommandResult {
  CommandResult { exit_code: 2, stderr: "roles: {message}\n" }
}

const no_kind_column = "the header has no 'kind' column"
const wrong_width = "a row has a different number of cells than the header"
const bad_kind = "'kind' must be member, grant or deny"
const name_rule = "must be a name, on one line and without control characters"

const time_rule = "must be blank, a date such as 2024-03-31, "
  + "or a time in whole seconds such as 2024-03-31T09:30:00Z"

const stray_quote =
  "a cell runs over several lines and seems to swallow a record, so look for a stray quote"

const hint = " (a remark may have three commas at most)"

test "the example gives its report, with the files in either order" with scenarios {
  with_tool(() => {
    expect run_command(each("members.csv rules.csv", "rules.csv members.csv"))
      == CommandResult { stdout: example_report.utf8_lossy() }
  })
}

test "people and roles are sorted, and quotes in a name are doubled" with scenarios {
  text = header + "grant,person,\"Z \"\"Z\"\"\",b,,\ngrant,person,A,c,,\ngrant,person,A,b,,"
  expect headings(run_on_text(text).stdout)
    == [`"A" held "b" at all times`, `"A" held "c" at all times`, `"Z ""Z""" held "b" at all times`]
}

test "a mistake in any file means that there's no report" with scenarios {
  with_tool(() => {
    write_file("bad.csv", header + "denny,person,Ann,approve-payments,,\n")
    expect run_command("members.csv rules.csv bad.csv")
      == CommandResult { exit_code: 1, stderr: "roles: bad.csv:2: {bad_kind}\n" }

    expect run_command("members.csv rules.csv gone.csv")
      == refusal(`"gone.csv": no such file or folder`)

    write_file("latin.csv", concat([header, "deny,person,Ren", [0xe9], ",pay,,\n"]))
    expect run_command("members.csv latin.csv rules.csv")
      == refusal(`"latin.csv": it isn't UTF-8 text`)
  })
}

test "a warning doesn't stop the report" with scenarios {
  with_tool(() => {
    write_file("typo.csv", header + "deny,person,Ann,approve-payment,,\n")
    expect run_command("members.csv rules.csv typo.csv") == CommandResult {
      stdout: example_report.utf8_lossy(),
      stderr: "roles: typo.csv:2: warning: this denial has no effect, "
        + "since role \"approve-payment\" is never granted\n",
    }
  })
}

test "a denial that's missed because of a hidden character is warned of" with scenarios {
  text = header + """
    grant,person,Ann Lee,pay,,
    deny,group,barred,pay,,
    member,person,Bo,barred,,
    member,person,Ann Lee,barred\u{200b},,
    member,person,Ann\u{a0}Lee,barred,,
    """
  outcome = run_on_text(text)
  expect headings(outcome.stdout).has(`"Ann Lee" held "pay" at all times`)
  expect outcome.stderr.lines() == [
    `roles: a.csv:5: warning: group "barred<U+200B>" is not the same as "barred"`,
    `roles: a.csv:6: warning: person "Ann<U+00A0>Lee" is not the same as "Ann Lee"`,
    `roles: a.csv:5: warning: this membership has no effect, since group "barred<U+200B>" `
      + "has no rules and is in no group",
  ]
}

// The leaver is meant to be the person who has the grant.
fn with_leaver(granted: Str, leaver: Str) -> Text {
  header + """
    grant,person,{granted},pay,,
    deny,group,Leavers,pay,,
    member,person,{leaver},Leavers,2024-06-01,
    """
}

test "a denial that's missed because of a Turkish name's capitals is warned of" with scenarios {
  expect run_on_text(with_leaver("Yılmaz", "YILMAZ"), "--person Yılmaz a.csv") == CommandResult {
    stdout: """
      "Yılmaz" held "pay" at all times
        granted at all times by
          a.csv:2: person "Yılmaz" is granted "pay" at all times

      """,
    stderr: "roles: a.csv:4: warning: person \"YILMAZ\" is not the same as \"Yılmaz\"\n",
  }
}

test "a denial that's missed because of an apostrophe's style is warned of" with scenarios {
  expect run_on_text(with_leaver("O'Brien", "O\u{2bc}Brien")) == CommandResult {
    stdout: """
      "O'Brien" held "pay" at all times
        granted at all times by
          a.csv:2: person "O'Brien" is granted "pay" at all times
      "O\u{2bc}Brien" was never granted a role

      """,
    stderr: "roles: a.csv:4: warning: person \"O<U+02BC>Brien\" is not the same as \"O'Brien\"\n",
  }
}

test "a file is required, and the help gives the layout" with scenarios {
  with_tool(() => {
    expect run_command("").exit_code == 2
    expect run_command("--help").stdout.contains("subject_type")
  })
}

fn headings(printed: Str) -> List<Text> {
  printed.lines().filter(line => not line.starts_with(" ")).map(line => "{line}")
}

fn csv_line(row: Row) -> Text {
  subject = match row.subject {
    :person(name) => "person,{name}"
    :group(name) => "group,{name}"
  }

  from = if row.start == open_start { "" } else { day(row.start) }
  until = if row.end == open_end { "" } else { day(row.end) }
  "{row.kind.name},{subject},{row.target},{from},{until}\n"
}

test "the printed intervals are the model's" (drafts: List<Draft>) with scenarios {
  rows = drafts.map(draft => draft.row())
  outcome = run_on_text(header + rows.map(csv_line).join(""))
  expect outcome.exit_code == 0
  expect headings(outcome.stdout) == report_headings(rows)
}

fn run_on(written: Export, options: Str = "") -> CommandResult {
  for file in written.files { write_file(file.name, file.text) }
  run_command(written.files.map(file => file.name).join(" ") + options)
}

fn expect_model_report(entries: [Entry], styles: [Style; 3]) {
  rows = entries.map(entry => entry.draft.row())
  written = export(entries, styles, at => entries[at].cells())
  with_tool(() => {
    outcome = run_on(written)
    expect outcome.exit_code == 0
    expect headings(outcome.stdout) == report_headings(rows)
    expect_true_chains(outcome.stdout, rows, written.places)
  })
}

test "records that are spread over untidy files give the model's report" (
  entries: List<Entry>,
  styles: [Style; 3],
) with scenarios {
  expect_model_report(entries, styles)
}

// Most generated lists are too short for one group to be reached by routes of different lengths.
test "a crowded world gives the model's report" (entries: [Entry; 32], styles: [Style; 3])
    with scenarios {
  expect_model_report(entries, styles)
}

// Each mistake replaces a row's cells from `column` on. A bar separates the cells.
table Mistake  | column: Size | cells: Str {
  no_kind      | 0            | ""
  comment      | 0            | " #deny"
  subject_type | 1            | "people"
  no_subject   | 2            | " "
  escape       | 3            | "a\u{1b}[2J"
  no_offset    | 4            | "2024-01-01T10:00:00"
  fraction     | 5            | "2025-01-01T10:00:00.0000000001Z"
  no_time      | 4            | "2024-01-01|2024-01-01T01:00:00+01:00"
  extra_cell   | 2            | "Lee, Ann"
}

fn Mistake.message(self) -> Text {
  match self {
    :no_kind | :comment => bad_kind
    :subject_type => "'subject_type' must be person or group"
    :no_subject => "'subject' {name_rule}"
    :escape => "'target' {name_rule}"
    :no_offset => "'from' {time_rule}"
    :fraction => "'until' {time_rule}"
    :no_time => "'until' must be later than 'from', since a span excludes its end"
    :extra_cell => wrong_width
  }
}

test "a bad row anywhere stops the run, and the first one is reported" (
  before: List<Entry>,
  bad: (Entry, Mistake),
  after: List<(Entry, Mistake?)>,
  styles: [Style; 3],
) with scenarios {
  entries = before + [bad.0] + after.map(pair => pair.0)
  var mistakes: List<Mistake?> = before.map(_ => none)
  mistakes.push(bad.1)
  mistakes.append(after.map(pair => pair.1))
  written = export(entries, styles, at => {
    var cells = entries[at].cells()
    if mistakes[at] is some(mistake) {
      for offset, cell in mistake.cells.split('|').list() { cells[mistake.column + offset] = cell }
    }

    cells
  })

  var errors = List<(Int, Text)>()
  for at, entry in entries {
    mistake = mistakes[at] else continue
    starts_with_hash = styles[entry.file].line(entry.cells()).starts_with("#")
    message = mistake.message() + if starts_with_hash { hint } else { "" }
    errors.push((entry.file, "roles: {written.places[at]}: {message}\n"))
  }

  errors.sort_by(((file, _)) => file)
  with_tool(() => {
    expect run_on(written) == CommandResult { exit_code: 1, stderr: errors[0].1 }
  })
}

const noted_header = "kind,subject_type,subject,target,from,until,note\n"

test "ditto marks that swallow a denial are refused" with scenarios {
  text = noted_header
    + "grant,person,Ann,pay,,,\"\n"
    + "deny,person,Ann,pay,2024-06-01,,left\n"
    + "grant,person,Bo,pay,,,\"\n"
  expect run_on_text(text) == bad_line(2, stray_quote)
}

test "ditto marks that swallow a denial with a mistyped kind are refused" with scenarios {
  kind = each("denied", "", "deny\u{200b}")
  text = noted_header + "grant,person,Ann,pay,,,\"\n{kind},person,Ann,pay,2024-06-01,,\"\n"
  expect run_on_text(text) == bad_line(2, stray_quote)
}

test "ditto marks in the first column are refused" with scenarios {
  text = "note,kind,subject_type,subject,target,from,until\r\n"
    + "first,grant,person,Ann,pay,,\r\n"
    + "\", DENY ,person,Ann,pay,2024-06-01,\r\n"
    + "\",grant,person,Bo,pay,,\r\n"
  expect run_on_text(text) == bad_line(3, stray_quote)
}

test "a ditto mark in the header is refused" with scenarios {
  text = "kind,subject_type,subject,target,from,until,\"\n"
    + "deny,person,Ann,pay,,,\"\n"
    + "grant,person,Ann,pay,,,ok\n"
  expect run_on_text(text) == bad_line(1, stray_quote)
}

test "a real note may run over several lines, and speak of grants and denials" with scenarios {
  text = noted_header
    + "grant,person,Ann,pay,,,\"New member of staff,\ngrant approved, do not deny\"\n"
    + "deny,person,Ann,pay,2024-06-01,,\"review, deny\"\n"
  expect run_on_text(text) == answer("""
    "Ann" held "pay" until 2024-06-01
      granted until 2024-06-01 by
        a.csv:2: person "Ann" is granted "pay" at all times
    "Ann" was denied "pay" from 2024-06-01 onward
      granted from 2024-06-01 onward by
        a.csv:2: person "Ann" is granted "pay" at all times
      denied from 2024-06-01 onward by
        a.csv:4: person "Ann" is denied "pay" from 2024-06-01 onward
    """)
}

test "ditto marks in two columns can't turn a denial into headings" with scenarios {
  text = "note,kind,subject_type,subject,target,from,until,\"\n\",deny,person,Ann,pay,,,\n"
  expect run_on_text(text) == bad_line(1, stray_quote)
}

test "ditto marks in four columns can't hide a denial in a cell of one line" with scenarios {
  text = "a,b,kind,subject_type,subject,target,from,until,c,d\n"
    + "\",,deny,person,Ann,pay,,,\",\"\n"
    + ",\",grant,person,Ann,pay,,,,\n"
  expect run_on_text(text) == bad_line(2, stray_quote)
}

// Ann is meant to be among the leavers too, but the last line gets that wrong.
test "a denial that's missed because a group is misspelled, or is really a person, is warned of"
    with scenarios {
  (membership, reason) = each(
    ("member,person,Ann,Leavrs,2024-06-01,", `group "Leavrs" has no rules and is in no group`),
    ("member,group,Ann,Leavers,2024-06-01,", `group "Ann" has no members`),
  )
  text = header + """
    grant,person,Ann,pay,,
    grant,person,Bo,pay,,
    deny,group,Leavers,pay,,
    member,person,Bo,Leavers,2024-01-01,
    {membership}
    """
  expect run_on_text(text) == CommandResult {
    stdout: """
      "Ann" held "pay" at all times
        granted at all times by
          a.csv:2: person "Ann" is granted "pay" at all times
      "Bo" held "pay" until 2024-01-01
        granted until 2024-01-01 by
          a.csv:3: person "Bo" is granted "pay" at all times
      "Bo" was denied "pay" from 2024-01-01 onward
        granted from 2024-01-01 onward by
          a.csv:3: person "Bo" is granted "pay" at all times
        denied from 2024-01-01 onward by
          a.csv:5: person "Bo" is in group "Leavers" from 2024-01-01 onward
          a.csv:4: group "Leavers" is denied "pay" at all times

      """,
    stderr: "roles: a.csv:6: warning: this membership has no effect, since {reason}\n",
  }
}

test "the warnings about memberships are the model's, and come after all others" (
  drawn: List<Entry>,
  styles: [Style; 3],
) with scenarios {
  entries = drawn.sorted_by(entry => entry.file)
  rows = entries.map(entry => entry.draft.row())
  written = export(entries, styles, at => entries[at].cells())
  var expected = List<Text>()
  for at, place in written.places {
    for one in membership_warnings(rows, at) { expected.push("roles: {place}: warning: {one}") }
  }

  with_tool(() => {
    printed = run_on(written).stderr.lines().map(line => "{line}")
    expect printed == printed.filter(line => not line.contains("this membership")) + expected
  })
}

const office = """
  kind,subject_type,subject,target,from,until
  member,person,Ann,Payables,2024-01-01,2025-01-01
  member,group,Payables,Finance,2024-03-01,
  grant,group,Finance,pay,,
  member,person,Ann,Leave,2024-06-01,2024-07-01
  deny,group,Leave,pay,,
  grant,person,Bo,pay,,2024-04-01
  grant,person,Cy,mail,,
  member,person,Di,Leave,,
  """

test "intervals and chains are cut to the period, and records keep their own times" with scenarios {
  arguments = each(
    "--from 2024-04-01 --until 2024-06-15T12:00:00+02:00 a.csv",
    "--until 2024-06-15T10:00:00.000Z a.csv --from ' 2024-04-01\u{a0}'",
  )
  expect run_on_text(office, arguments) == answer("""
    "Ann" held "pay" from 2024-04-01 until 2024-06-01
      granted from 2024-04-01 until 2024-06-01 by
        a.csv:2: person "Ann" is in group "Payables" from 2024-01-01 until 2025-01-01
        a.csv:3: group "Payables" is in group "Finance" from 2024-03-01 onward
        a.csv:4: group "Finance" is granted "pay" at all times
    "Ann" was denied "pay" from 2024-06-01 until 2024-06-15T10:00:00Z
      granted from 2024-06-01 until 2024-06-15T10:00:00Z by
        a.csv:2: person "Ann" is in group "Payables" from 2024-01-01 until 2025-01-01
        a.csv:3: group "Payables" is in group "Finance" from 2024-03-01 onward
        a.csv:4: group "Finance" is granted "pay" at all times
      denied from 2024-06-01 until 2024-06-15T10:00:00Z by
        a.csv:5: person "Ann" is in group "Leave" from 2024-06-01 until 2024-07-01
        a.csv:6: group "Leave" is denied "pay" at all times
    "Cy" held "mail" from 2024-04-01 until 2024-06-15T10:00:00Z
      granted from 2024-04-01 until 2024-06-15T10:00:00Z by
        a.csv:8: person "Cy" is granted "mail" at all times
    """)
}

test "chains that are cut to the same start keep the full report's order" with scenarios {
  text = header + """
    grant,person,Ann,pay,2024-02-01,
    member,person,Ann,Staff,2024-01-01,
    grant,group,Staff,pay,,
    """
  expect run_on_text(text, "--from 2024-03-01 a.csv") == answer("""
    "Ann" held "pay" from 2024-03-01 onward
      granted from 2024-03-01 onward by
        a.csv:3: person "Ann" is in group "Staff" from 2024-01-01 onward
        a.csv:4: group "Staff" is granted "pay" at all times
      granted from 2024-03-01 onward by
        a.csv:2: person "Ann" is granted "pay" from 2024-02-01 onward
    """)
}

test "even the widest period is a question, and only a question finds nothing" with scenarios {
  with_tool(() => {
    write_file("a.csv", header)
    expect run_command("a.csv") == CommandResult {}
    expect run_command(each("--from 0000-01-01", "--until 9999-12-31T23:59:59Z") + " a.csv")
      == answer("nothing found")
  })
}

test "a time that's blank, or that no record could have, is refused" with scenarios {
  option = each("--from", "--until")
  time = each("", " ", "2024-02-30", "2024-01-01T10:00:00", "2024-01-01T10:00:00.5Z")
  expect run_without_file("{option} '{time}'") == refusal(
    "{option} must be a date such as 2024-03-31, "
      + "or a time in whole seconds such as 2024-03-31T09:30:00Z"
  )
}

test "a period has to end after it starts" with scenarios {
  options =
    "--from 2024-04-01 --until " + each("2024-04-01", "2024-04-01T02:00:00+02:00", "2024-03-01")
  expect run_without_file(options)
    == refusal("--until must be later than --from, since a period excludes its end")
}

test "an end of the period can't be given twice" with scenarios {
  option = each("--from", "--until")
  expect run_without_file("{option} 2024-04-01 {option} 2024-04-01")
    == refusal("{option} was given twice (see --help)")
}

test "only the people and roles named are shown, each once" with scenarios {
  arguments = "a.csv --person Di --person Cy --person Bo --person Bo --role pay"
  expect run_on_text(office, arguments) == answer("""
    "Bo" held "pay" until 2024-04-01
      granted until 2024-04-01 by
        a.csv:7: person "Bo" is granted "pay" until 2024-04-01
    """)
}

test "an interval that starts as the period ends isn't found" with scenarios {
  expect run_on_text(office, "--person Ann --until 2024-03-01 a.csv") == answer("nothing found")
}

test "an option's name is read as in a record, and may start with a dash" with scenarios {
  text = header + "grant,person,Zo\u{eb},-cafe\u{301},,"
  arguments = "--person ' Zoe\u{308}\u{a0}' --role '-caf\u{e9} ' --role -cafe\u{301} a.csv"
  expect run_on_text(text, arguments) == answer("""
    "Zo\u{eb}" held "-caf\u{e9}" at all times
      granted at all times by
        a.csv:2: person "Zo\u{eb}" is granted "-caf\u{e9}" at all times
    """)
}

test "the first name that no record has is reported, people before roles" with scenarios {
  (options, name) = each(
    ("--role pya --person Ann --person Zed --person Anne", `person "Zed"`),
    ("--role pay --role pya --role audit", `role "pya"`),
    ("--person ann", `person "ann"`),
    ("--person Finance", `person "Finance"`),
    ("--role Finance", `role "Finance"`),
    ("--person ' '", `person ""`),
    (`--role 'p"'`, `role "p"""`),
    ("--person 'A\nnn'", `person "A\x0ann"`),
  )
  expect run_on_text(office, "{options} a.csv") == refusal("no record names {name}")
}

test "a bad record is reported whatever the question, and before an unknown name" with scenarios {
  text = "{office}\ndeny,person,Cy,mail,2024-02-30,\n"
  expect run_on_text(text, "--person Anne --role pay a.csv") == bad_line(10, "'from' {time_rule}")
}

fn expect_model_answer(entries: [Entry], styles: [Style; 3], asked: Asked) {
  rows = entries.map(entry => entry.draft.row())
  written = export(entries, styles, at => entries[at].cells())
  with_tool(() => {
    full = run_on(written)
    expected = asked.answer(read_report(full.stdout, rows, written.places))
    outcome = run_on(written, asked.options())
    if asked.unknown_name(rows) is some(name) {
      expect outcome
        == CommandResult { exit_code: 2, stderr: "{full.stderr}roles: no record names {name}\n" }
      return
    }

    expect outcome.exit_code == 0 and outcome.stderr == full.stderr
    if asked.options().is_empty() {
      expect outcome == full
    } else if expected.is_empty() {
      expect outcome.stdout == "nothing found\n"
    } else {
      expect read_report(outcome.stdout, rows, written.places) == expected
      expect not outcome.stdout.contains("never granted")
    }
  })
}

test "an answer is what the full report says about the question" (
  entries: List<Entry>,
  styles: [Style; 3],
  asked: Asked,
) with scenarios {
  expect_model_answer(entries, styles, asked)
}

test "an answer about a crowded world is what the full report says" (
  entries: [Entry; 32],
  styles: [Style; 3],
  asked: Asked,
) with scenarios {
  expect_model_answer(entries, styles, asked)
}

const buyers = """
  kind,subject_type,subject,target,from,until
  grant,person,Ann,pay,2024-03-01,
  member,person,Ann,Buyers,2024-01-01,2024-05-01
  grant,group,Buyers,vendor,,
  grant,person,Ann,vendor,2024-05-01,2024-09-01
  deny,person,Ann,pay,2024-06-01,2024-07-01
  grant,person,Bo,pay,,2024-04-01
  grant,person,Bo,vendor,2024-04-01,
  """

test "a conflict spans several grants, but not a denial or a handover" with scenarios {
  arguments = each("--conflict vendor pay a.csv", "a.csv --conflict ' pay' 'vendor '")
  expect run_on_text(buyers, arguments) == answer("""
    "Ann" held both "pay" and "vendor" from 2024-03-01 until 2024-06-01
      granted from 2024-03-01 until 2024-06-01 by
        a.csv:2: person "Ann" is granted "pay" from 2024-03-01 onward
      granted from 2024-03-01 until 2024-05-01 by
        a.csv:3: person "Ann" is in group "Buyers" from 2024-01-01 until 2024-05-01
        a.csv:4: group "Buyers" is granted "vendor" at all times
      granted from 2024-05-01 until 2024-06-01 by
        a.csv:5: person "Ann" is granted "vendor" from 2024-05-01 until 2024-09-01
    "Ann" held both "pay" and "vendor" from 2024-07-01 until 2024-09-01
      granted from 2024-07-01 until 2024-09-01 by
        a.csv:2: person "Ann" is granted "pay" from 2024-03-01 onward
      granted from 2024-07-01 until 2024-09-01 by
        a.csv:5: person "Ann" is granted "vendor" from 2024-05-01 until 2024-09-01
    """)
}

test "conflicts combine with a period and a person, and each pair counts once" with scenarios {
  text = """
    kind,subject_type,subject,target,from,until
    grant,person,Zoë,vendor,,
    grant,person,Zoë,pay,2024-01-01,
    grant,person,Zoë,audit,2024-08-01,2024-09-01
    grant,person,Bo,pay,,
    grant,person,Bo,vendor,,
    """
  arguments = "--conflict pay vendor --conflict pay audit --conflict vendor pay --from 2024-02-01 "
    + "--person ' Zoe\u{308} ' a.csv"
  expect run_on_text(text, arguments) == answer("""
    "Zoë" held both "audit" and "pay" from 2024-08-01 until 2024-09-01
      granted from 2024-08-01 until 2024-09-01 by
        a.csv:4: person "Zoë" is granted "audit" from 2024-08-01 until 2024-09-01
      granted from 2024-08-01 until 2024-09-01 by
        a.csv:3: person "Zoë" is granted "pay" from 2024-01-01 onward
    "Zoë" held both "pay" and "vendor" from 2024-02-01 onward
      granted from 2024-02-01 onward by
        a.csv:3: person "Zoë" is granted "pay" from 2024-01-01 onward
      granted from 2024-02-01 onward by
        a.csv:2: person "Zoë" is granted "vendor" at all times
    """)
}

test "a conflict's unknown roles are reported in the order typed" with scenarios {
  options =
    each("--conflict pya vendor", "--conflict pya audit", "--conflict vendor pya --conflict -a -b")
  expect run_on_text(buyers, "{options} a.csv") == refusal(`no record names role "pya"`)
}

test "a role can't conflict with itself, however it's spelled" with scenarios {
  options = each("--conflict pay pay", "--conflict a b --conflict ' caf\u{e9}' cafe\u{301}")
  expect run_without_file(options) == refusal("--conflict needs two different roles")
}

test "a conflict can't be asked about together with a role" with scenarios {
  expect run_without_file("--role pay --conflict pay vendor")
    == refusal("--conflict can't be combined with --role")
}

type Role = a | b | c | d

test "the conflicts are the overlaps in the full report" (
  drafts: [(Draft, Role); 32],
  drawn_pairs: List<(Role, Role)>,
  drawn: Asked,
) with scenarios {
  rows = drafts.map(((draft, role)) => {
    row = draft.row()
    if row.kind == :member { row } else { Row { ..row, target: role.name } }
  })

  // These give every name a record, and grant nothing.
  known = "member,person,a,none,,\nmember,person,b,none,,\n"
    + Role.all.map(role => "deny,group,empty,{role.name},,\n").join("")
  places = List.filled_by(rows.size, at => "in:{at + 2}")
  asked = Asked { ..drawn, roles: [none, none] }
  var pairs: List<(Text, Text)> = [("b", "a")]
  for (one, other) in drawn_pairs {
    if one != other { pairs.push((one.name, other.name)) }
  }

  with_tool(() => {
    write_file("in", header + rows.map(csv_line).join("") + known)
    full = run_command("in")
    expected = conflicts_in(asked.answer(read_report(full.stdout, rows, places)), pairs)
    conflicts = pairs.map(((one, other)) => " --conflict {one} {other}").join("")
    outcome = run_command("in" + asked.options() + conflicts)
    expect outcome.exit_code == 0 and outcome.stderr == full.stderr
    if expected.is_empty() {
      expect outcome.stdout == "nothing found\n"
    } else {
      expect read_report(outcome.stdout, rows, places) == expected
      expect not outcome.stdout.contains("never granted")
    }
  })
}

test "the help describes each option" with scenarios {
  option =
    each("--from TIME", "--until TIME", "--person NAME", "--role NAME", "--conflict ROLE ROLE")
  with_tool(() => { expect run_command("--help").stdout.contains(option) })
}

test "the help describes remarks" with scenarios {
  with_tool(() => {
    expect run_command("--help").stdout.contains("starts with # is a remark")
  })
}

test "remarks may stand anywhere, and count as lines" with scenarios {
  text = """
    # Exported on 2024-07-01
    #
    kind,subject_type,subject,target,from,until
    # Finance
    member,person,Ann,Finance,2024-01-01,

    # Rules
    grant,group,Finance,pay,,
    # End of export
    """
  expect run_on_text(text) == answer("""
    "Ann" held "pay" from 2024-01-01 onward
      granted from 2024-01-01 onward by
        a.csv:5: person "Ann" is in group "Finance" from 2024-01-01 onward
        a.csv:8: group "Finance" is granted "pay" at all times
    """)
}

test "a remark may follow a byte order mark" with scenarios {
  text = "\u{feff}#TYPE Directory.Export\r\n"
    + "\"kind\",\"subject_type\",\"subject\",\"target\",\"from\",\"until\"\r\n"
    + "\"grant\",\"person\",\"Ann\",\"pay\",\"\",\"\"\r\n"
    + "# End of export\r\n"
  expect run_on_text(text, "--from 2024-04-01 a.csv") == answer("""
    "Ann" held "pay" from 2024-04-01 onward
      granted from 2024-04-01 onward by
        a.csv:3: person "Ann" is granted "pay" at all times
    """)
}

test "a remark's commas and quotes mean nothing" with scenarios {
  text = """
    # from HR, 5" binder
    kind,subject_type,subject,target,from,until
    # see,"the old list
    grant,person,Ann,pay,,
    # and the new one"
    grant,person,Bo,pay,,2024-06-01
    """
  expect run_on_text(text) == answer("""
    "Ann" held "pay" at all times
      granted at all times by
        a.csv:4: person "Ann" is granted "pay" at all times
    "Bo" held "pay" until 2024-06-01
      granted until 2024-06-01 by
        a.csv:6: person "Bo" is granted "pay" until 2024-06-01
    """)
}

test "a # in a name or a note starts no remark" with scenarios {
  text = noted_header + """
    grant,person,Ann,till #2,,,"asked for in ticket
    #4711"
    # Added later
    grant,person,Bo,till #2,,,# checked
    """
  expect run_on_text(text) == answer("""
    "Ann" held "till #2" at all times
      granted at all times by
        a.csv:2: person "Ann" is granted "till #2" at all times
    "Bo" held "till #2" at all times
      granted at all times by
        a.csv:5: person "Bo" is granted "till #2" at all times
    """)
}

test "remarks count as lines in an error" with scenarios {
  text = "# Exported on 2024-07-01\n{header}grant,person,Ann,pay,,\n"
    + "# Leave\ndeny,person,Ann,pay,2024-02-30,\n"
  expect run_on_text(text) == bad_line(5, "'from' {time_rule}")
}

test "an indented # starts no remark" with scenarios {
  text = "# Exported on 2024-07-01\n{header}  # Rules\ngrant,person,Ann,pay,,\n"
  expect run_on_text(text) == bad_line(3, wrong_width)
}

test "a file with nothing but remarks is refused as an empty file is" with scenarios {
  text = each("", "# Exported on 2024-07-01\n# End of export\n", "\u{feff}#\r\n#", "# Rules,,,,,\n")
  expect run_on_text(text) == bad_line(1, no_kind_column)
}

// Puts the position of its entry in place of each file and line that's cited.
fn citing_entries(printed: Str, places: [Text]) -> Text {
  var text: Text = printed
  for at, place in places { text = text.replace(" {place}: ", " entry {at}: ") }
  text
}

test "remarks change nothing in the answer but its line numbers" (
  entries: List<Entry>,
  styles: [Style; 3],
  asked: Asked?,
) with scenarios {
  var plain_styles = copy styles
  for edit style in plain_styles {
    style.first_remarks = [none, none]
    style.last_remarks = [none, none]
  }

  remarked = export(entries, styles, at => entries[at].cells())
  plain = export(
    entries.map(entry => Entry { ..entry, remarks_above: [none, none] }),
    plain_styles,
    at => entries[at].cells(),
  )
  options = asked?.options() else ""
  with_tool(() => {
    (outcome, expected) = (run_on(remarked, options), run_on(plain, options))
    expect outcome.exit_code == expected.exit_code
    expect citing_entries(outcome.stdout, remarked.places)
      == citing_entries(expected.stdout, plain.places)
    expect citing_entries(outcome.stderr, remarked.places)
      == citing_entries(expected.stderr, plain.places)
  })
}

test "a denial that starts with a ticket number still wins" with scenarios {
  text = "ticket,{header}T-1,grant,person,Ann,pay,,\n# Leave\n#4711,deny,person,Ann,pay,,\n"
  expect run_on_text(text) == answer("""
    "Ann" was denied "pay" at all times
      granted at all times by
        a.csv:2: person "Ann" is granted "pay" at all times
      denied at all times by
        a.csv:4: person "Ann" is denied "pay" at all times
    """)
}

test "a denial that starts with # and lacks a cell is refused" with scenarios {
  text = "ticket,note,{header}#1,,grant,person,Ann,pay,,\n#2,deny,person,Ann,pay,2024-06-01,\n"
  expect run_on_text(text) == bad_line(3, wrong_width + hint)
}

test "a spreadsheet's error in place of a kind is refused" with scenarios {
  text = "{header}grant,person,Ann,pay,,\n#N/A,person,Ann,pay,,\n"
  expect run_on_text(text) == bad_line(3, bad_kind + hint)
}

test "a lone CR can't hide a denial in a remark above the header" with scenarios {
  text =
    "# Leavers\r{header.trim()}\rdeny,person,Ann,pay,,\r# Grants\n{header}grant,person,Ann,pay,,\n"
  expect run_on_text(text) == bad_line(1, "a CR isn't followed by an LF" + hint)
}

test "free text with four commas is refused" with scenarios {
  text = "{header}grant,person,Ann,pay,,\n# Offices: Leeds, York, Hull, Bath, Derby\n"
  expect run_on_text(text) == bad_line(3, wrong_width + hint)
}

test "the limit on commas is only mentioned for a row that starts with # and is over it"
    with scenarios {
  (text, line, message) = each(
    ("\u{feff}# a, b, c, d, e\r\n{header}", 1, no_kind_column + hint),
    ("ticket,{header}#1,deny,person,Ann\n", 2, wrong_width),
    ("ticket,{header}#1,deny,person,Ann,pay,,\n2,deny,person,Ann,pay,\n", 3, wrong_width),
  )
  expect run_on_text(text) == bad_line(line, message)
}

test "a header may start with #" with scenarios {
  text = "# Offices: Leeds, York, Hull, Bath\r\n"
    + "#,kind,subject_type,subject,target,from,until\r\n"
    + "# Rules,,,,,,\r\n"
    + "#1,grant,person,Ann,pay,,\r\n"
    + "2,deny,person,Ann,pay,2024-06-01,\r\n"
    + "# End of export\r\n"
  expect run_on_text(text) == answer("""
    "Ann" held "pay" until 2024-06-01
      granted until 2024-06-01 by
        a.csv:4: person "Ann" is granted "pay" at all times
    "Ann" was denied "pay" from 2024-06-01 onward
      granted from 2024-06-01 onward by
        a.csv:4: person "Ann" is granted "pay" at all times
      denied from 2024-06-01 onward by
        a.csv:5: person "Ann" is denied "pay" from 2024-06-01 onward
    """)
}
