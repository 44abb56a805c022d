// Questions about a period, people and roles.
import server/scenarios { CommandResult, run_command, write_file }
import ../answers { Asked }
import ../audit { read_report }
import ../csv_text { header }
import ../exports { Entry, Style, export }
import ../main {
  answer, bad_line, refusal, run_on, run_on_text, run_without_file, time_rule, with_tool,
}

const office = header + """
  member,person,Ann,Payables,2024-01-01,2025-01-01
  member,group,Payables,Finance,2024-03-01,
  grant,group,Finance,pay,,
  member,person,Ann,Leave,2024-06-01,2024-07-01
  deny,group,Leave,pay,,
  grant,person,Bo,pay,,2024-04-01
  grant,person,Cy,mail,,
  member,person,Di,Leave,,
  """

test "intervals and chains are cut to the period, and records keep their own times" with scenarios {
  arguments = each(
    "--from 2024-04-01 --until 2024-06-15T12:00:00+02:00 a.csv",
    "--until 2024-06-15T10:00:00.000Z a.csv --from ' 2024-04-01\u{a0}'",
  )
  expect run_on_text(office, arguments) == answer("""
    "Ann" held "pay" from 2024-04-01 until 2024-06-01
      granted from 2024-04-01 until 2024-06-01 by
        a.csv:2: person "Ann" is in group "Payables" from 2024-01-01 until 2025-01-01
        a.csv:3: group "Payables" is in group "Finance" from 2024-03-01 onward
        a.csv:4: group "Finance" is granted "pay" at all times
    "Ann" was denied "pay" from 2024-06-01 until 2024-06-15T10:00:00Z
      granted from 2024-06-01 until 2024-06-15T10:00:00Z by
        a.csv:2: person "Ann" is in group "Payables" from 2024-01-01 until 2025-01-01
        a.csv:3: group "Payables" is in group "Finance" from 2024-03-01 onward
        a.csv:4: group "Finance" is granted "pay" at all times
      denied from 2024-06-01 until 2024-06-15T10:00:00Z by
        a.csv:5: person "Ann" is in group "Leave" from 2024-06-01 until 2024-07-01
        a.csv:6: group "Leave" is denied "pay" at all times
    "Cy" held "mail" from 2024-04-01 until 2024-06-15T10:00:00Z
      granted from 2024-04-01 until 2024-06-15T10:00:00Z by
        a.csv:8: person "Cy" is granted "mail" at all times
    """)
}

test "chains that are cut to the same start keep the full report's order" with scenarios {
  text = header + """
    grant,person,Ann,pay,2024-02-01,
    member,person,Ann,Staff,2024-01-01,
    grant,group,Staff,pay,,
    """
  expect run_on_text(text, "--from 2024-03-01 a.csv") == answer("""
    "Ann" held "pay" from 2024-03-01 onward
      granted from 2024-03-01 onward by
        a.csv:3: person "Ann" is in group "Staff" from 2024-01-01 onward
        a.csv:4: group "Staff" is granted "pay" at all times
      granted from 2024-03-01 onward by
        a.csv:2: person "Ann" is granted "pay" from 2024-02-01 onward
    """)
}

test "even the widest period is a question, and only a question finds nothing" with scenarios {
  with_tool(() => {
    write_file("a.csv", header)
    expect run_command("a.csv") == CommandResult {}
    expect run_command(each("--from 0000-01-01", "--until 9999-12-31T23:59:59Z") + " a.csv")
      == answer("nothing found")
  })
}

test "an interval that starts as the period ends isn't found" with scenarios {
  expect run_on_text(office, "--person Ann --until 2024-03-01 a.csv") == answer("nothing found")
}

test "only the people and roles named are shown, each once" with scenarios {
  arguments = "a.csv --person Di --person Cy --person Bo --person Bo --role pay"
  expect run_on_text(office, arguments) == answer("""
    "Bo" held "pay" until 2024-04-01
      granted until 2024-04-01 by
        a.csv:7: person "Bo" is granted "pay" until 2024-04-01
    """)
}

test "an option's name is read as in a record, and may start with a dash" with scenarios {
  text = header + "grant,person,Zo\u{eb},-cafe\u{301},,"
  arguments = "--person ' Zoe\u{308}\u{a0}' --role '-caf\u{e9} ' --role -cafe\u{301} a.csv"
  expect run_on_text(text, arguments) == answer("""
    "Zo\u{eb}" held "-caf\u{e9}" at all times
      granted at all times by
        a.csv:2: person "Zo\u{eb}" is granted "-caf\u{e9}" at all times
    """)
}

test "a time that's blank, or that no record could have, is refused" with scenarios {
  option = each("--from", "--until")
  time = each("", " ", "2024-02-30", "2024-01-01T10:00:00", "2024-01-01T10:00:00.5Z")
  expect run_without_file("{option} '{time}'") == refusal(
    "{option} must be a date such as 2024-03-31, "
      + "or a time in whole seconds such as 2024-03-31T09:30:00Z"
  )
}

test "a period has to end after it starts" with scenarios {
  options =
    "--from 2024-04-01 --until " + each("2024-04-01", "2024-04-01T02:00:00+02:00", "2024-03-01")
  expect run_without_file(options)
    == refusal("--until must be later than --from, since a period excludes its end")
}

test "an end of the period can't be given twice" with scenarios {
  option = each("--from", "--until")
  expect run_without_file("{option} 2024-04-01 {option} 2024-04-01")
    == refusal("{option} was given twice (see --help)")
}

test "the first name that no record has is reported, people before roles" with scenarios {
  (options, name) = each(
    ("--role pya --person Ann --person Zed --person Anne", `person "Zed"`),
    ("--role pay --role pya --role audit", `role "pya"`),
    ("--person ann", `person "ann"`),
    ("--person Finance", `person "Finance"`),
    ("--role Finance", `role "Finance"`),
    ("--person ' '", `person ""`),
    (`--role 'p"'`, `role "p"""`),
    ("--person 'A\nnn'", `person "A\x0ann"`),
  )
  expect run_on_text(office, "{options} a.csv") == refusal("no record names {name}")
}

test "a bad record is reported whatever the question, and before an unknown name" with scenarios {
  text = "{office}\ndeny,person,Cy,mail,2024-02-30,\n"
  expect run_on_text(text, "--person Anne --role pay a.csv") == bad_line(10, "'from' {time_rule}")
}

fn expect_model_answer(entries: [Entry], styles: [Style; 3], asked: Asked) {
  facts = entries.map(entry => entry.draft.fact())
  written = export(entries, styles, at => entries[at].cells())
  with_tool(() => {
    full = run_on(written)
    expected = asked.answer(read_report(full.stdout, facts, written.places))
    outcome = run_on(written, asked.options())
    if asked.unknown_name(facts) is some(name) {
      expect outcome
        == CommandResult { exit_code: 2, stderr: "{full.stderr}roles: no record names {name}\n" }
      return
    }

    expect outcome.exit_code == 0 and outcome.stderr == full.stderr
    if asked.options().is_empty() {
      expect outcome == full
    } else if expected.is_empty() {
      expect outcome.stdout == "nothing found\n"
    } else {
      expect read_report(outcome.stdout, facts, written.places) == expected
      expect not outcome.stdout.contains("never granted")
    }
  })
}

test "an answer is what the full report says about the question" (
  entries: List<Entry>,
  styles: [Style; 3],
  asked: Asked,
) with scenarios {
  expect_model_answer(entries, styles, asked)
}

test "an answer about a crowded world is what the full report says" (
  entries: [Entry; 32],
  styles: [Style; 3],
  asked: Asked,
) with scenarios {
  expect_model_answer(entries, styles, asked)
}
