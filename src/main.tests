// Runs the real main on a simulated machine. The example and the help are tested here, and each
// other topic has a file in command/, which uses these helpers.
import server/scenarios { CommandResult, run_command, write_file }
import ./exports { Export }

const members: [u8] = embed "../example/members.csv"
const rules: [u8] = embed "../example/rules.csv"
const vendors: [u8] = embed "../example/vendors.csv"
const readme: [u8] = embed "../README.md"
pub const example_report: [u8] = embed "../example/report.txt"

// The messages that several topics expect.
pub const wrong_width = "a row has a different number of cells than the header"
pub const bad_kind = "'kind' must be member, grant or deny"

pub const time_rule = "must be blank, a date such as 2024-03-31, "
  + "or a time in whole seconds such as 2024-03-31T09:30:00Z"

pub const hint = " (a remark may have three commas at most)"

// The machine has the example's files.
pub fn with_tool(scene: fn()) {
  scenarios.run(main, autostart: false, () => {
    write_file("members.csv", members)
    write_file("rules.csv", rules)
    write_file("vendors.csv", vendors)
    scene()
  })
}

pub fn run_on(written: Export, options: Str = "") -> CommandResult {
  for file in written.files { write_file(file.name, file.text) }
  run_command(written.files.map(file => file.name).join(" ") + options)
}

// Runs the command with this text as a.csv.
pub fn run_on_text(text: Str, arguments: Str = "a.csv") -> CommandResult {
  var outcome = CommandResult {}
  with_tool(() => {
    write_file("a.csv", text)
    outcome = run_command(arguments)
  })

  outcome
}

// The file is missing, so any other message shows that the options were refused before it was read.
pub fn run_without_file(options: Str) -> CommandResult { run_on_text("", "gone.csv {options}") }

pub fn answer(lines: Str) -> CommandResult { CommandResult { stdout: "{lines}\n" } }

pub fn bad_line(line: Int, message: Str) -> CommandResult {
  CommandResult { exit_code: 1, stderr: "roles: a.csv:{line}: {message}\n" }
}

pub fn refusal(message: Str) -> CommandResult {
  CommandResult { exit_code: 2, stderr: "roles: {message}\n" }
}

// Returns a report's unindented lines.
pub fn headings(printed: Str) -> List<Text> {
  printed.lines().filter(line => not line.starts_with(" ")).map(line => "{line}")
}

test "the example gives its report, with the files in either order" with scenarios {
  with_tool(() => {
    expect run_command(each("members.csv rules.csv", "rules.csv members.csv"))
      == CommandResult { stdout: example_report.utf8_lossy() }
  })
}

// Each command is followed by a paragraph, and then by its report or the start of that.
test "each command in README.md prints what's shown below it" with scenarios {
  examples = readme.utf8_lossy().split_text("    ../tmp/roles ").map(part => "{part}")[1..]
  expect examples.size == 3
  with_tool(() => {
    for example in examples {
      paragraphs = example.split_text("\n\n").map(part => "{part}")
      shown = paragraphs[2].lines().map(line => "{line.trim_prefix("    ")}\n").join("")
      outcome = run_command(paragraphs[0])
      expect outcome.exit_code == 0 and outcome.stderr.is_empty()
      expect outcome.stdout.starts_with(shown)
    }
  })
}

test "a file is required, and the help gives the layout" with scenarios {
  with_tool(() => {
    expect run_command("").exit_code == 2
    expect run_command("--help").stdout.contains("subject_type")
  })
}

test "the help describes each option" with scenarios {
  option =
    each("--from TIME", "--until TIME", "--person NAME", "--role NAME", "--conflict ROLE ROLE")
  with_tool(() => { expect run_command("--help").stdout.contains(option) })
}

test "the help describes remarks" with scenarios {
  with_tool(() => {
    expect run_command("--help").stdout.contains("starts with # is a remark")
  })
}
