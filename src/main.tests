// These tests run the real main on a simulated machine.
import server/scenarios { CommandResult, run_command, write_file }
import ./helpers { Row }
import ./model { Draft, first_instant, is_reached, last_instant }
import ./spans { open_end, open_start }

const members: [u8] = embed "../example/members.csv"
const rules: [u8] = embed "../example/rules.csv"
const example_report: [u8] = embed "../example/report.txt"
const header = "kind,subject_type,subject,target,from,until\n"

fn with_tool(scene: fn()) {
  scenarios.run(main, autostart: false, () => {
    write_file("members.csv", members)
    write_file("rules.csv", rules)
    scene()
  })
}

test "the example gives its report, with the files in either order" with scenarios {
  with_tool(() => {
    expect run_command(each("members.csv rules.csv", "rules.csv members.csv"))
      == CommandResult { stdout: example_report.utf8_lossy() }
  })
}

test "people and roles are sorted, and quotes in a name are doubled" with scenarios {
  with_tool(() => {
    write_file(
      "in",
      header + "grant,person,\"Z \"\"Z\"\"\",b,,\ngrant,person,A,c,,\ngrant,person,A,b,,",
    )
    expect headings(run_command("in").stdout) == [
      `"A" held "b" at all times`,
      `"A" held "c" at all times`,
      `"Z ""Z""" held "b" at all times`,
    ]
  })
}

test "a mistake in any file means that there's no report" with scenarios {
  with_tool(() => {
    write_file("bad.csv", header + "denny,person,Ann,approve-payments,,\n")
    expect run_command("members.csv rules.csv bad.csv") == CommandResult {
      exit_code: 1,
      stderr: "roles: bad.csv:2: 'kind' must be member, grant or deny\n",
    }

    expect run_command("members.csv rules.csv gone.csv")
      == CommandResult { exit_code: 2, stderr: "roles: \"gone.csv\": no such file or folder\n" }

    write_file("latin.csv", concat([header, "deny,person,Ren", [0xe9], ",pay,,\n"]))
    expect run_command("members.csv latin.csv rules.csv")
      == CommandResult { exit_code: 2, stderr: "roles: \"latin.csv\": it isn't UTF-8 text\n" }
  })
}

test "a warning doesn't stop the report" with scenarios {
  with_tool(() => {
    write_file("typo.csv", header + "deny,person,Ann,approve-payment,,\n")
    expect run_command("members.csv rules.csv typo.csv") == CommandResult {
      stdout: example_report.utf8_lossy(),
      stderr: "roles: typo.csv:2: warning: this denial has no effect, "
        + "since role \"approve-payment\" is never granted\n",
    }
  })
}

test "a file is required, and the help gives the layout" with scenarios {
  with_tool(() => {
    expect run_command("").exit_code == 2
    expect run_command("--help").stdout.contains("subject_type")
  })
}

fn headings(printed: Str) -> List<Text> {
  printed.lines().filter(line => not line.starts_with(" ")).map(line => "{line}")
}

// Here an instant of the model stands for a day, in the middle of a month.
fn day(instant: Int) -> Text { "2024-01-{instant + 11}" }

fn csv_line(row: Row) -> Text {
  subject = match row.subject {
    :person(name) => "person,{name}"
    :group(name) => "group,{name}"
  }

  from = if row.start == open_start { "" } else { day(row.start) }
  until = if row.end == open_end { "" } else { day(row.end) }
  "{row.kind.name},{subject},{row.target},{from},{until}\n"
}

fn model_verb(rows: [Row], person: Str, role: Str, instant: Int) -> Text? {
  if not is_reached(rows, person, :grant, role, instant) { return none }
  if is_reached(rows, person, :deny, role, instant) { "was denied" } else { "held" }
}

fn model_headings(rows: [Row], person: Str) -> List<Text> {
  var lines = List<Text>()
  for role in ["a", "b"] {
    var start = first_instant
    for last in first_instant..=last_instant {
      verb = model_verb(rows, person, role, last)
      if last < last_instant and verb == model_verb(rows, person, role, last + 1) { continue }
      when = match (start == first_instant, last == last_instant) {
        (true, true) => "at all times"
        (true, false) => "until {day(last + 1)}"
        (false, true) => "from {day(start)} onward"
        (false, false) => "from {day(start)} until {day(last + 1)}"
      }

      if verb is some(words) { lines.push("\"{person}\" {words} \"{role}\" {when}") }
      start = last + 1
    }
  }

  if lines.is_empty() and rows.any(row => row.subject == :person(person)) {
    lines.push("\"{person}\" was never granted a role")
  }

  lines
}

test "the printed intervals are the model's" (drafts: List<Draft>) with scenarios {
  rows = drafts.map(draft => draft.row())
  with_tool(() => {
    write_file("in", header + rows.map(csv_line).join(""))
    outcome = run_command("in")
    expect outcome.exit_code == 0
    expect headings(outcome.stdout) == model_headings(rows, "a") + model_headings(rows, "b")
  })
}
