// Warnings, beside the report that they leave as it is.
import server/scenarios { CommandResult, run_command, write_file }
import ../csv_text { header }
import ../exports { Entry, Style, export }
import ../main { example_report, headings, run_on, run_on_text, with_tool }
import ../model { membership_warnings }

test "a warning doesn't stop the report" with scenarios {
  with_tool(() => {
    write_file("typo.csv", header + "deny,person,Ann,approve-payment,,\n")
    expect run_command("members.csv rules.csv typo.csv") == CommandResult {
      stdout: example_report.utf8_lossy(),
      stderr: "roles: typo.csv:2: warning: this denial has no effect, "
        + "since role \"approve-payment\" is never granted\n",
    }
  })
}

test "a denial that's missed because of a hidden character is warned of" with scenarios {
  text = header + """
    grant,person,Ann Lee,pay,,
    deny,group,barred,pay,,
    member,person,Bo,barred,,
    member,person,Ann Lee,barred\u{200b},,
    member,person,Ann\u{a0}Lee,barred,,
    """
  outcome = run_on_text(text)
  expect headings(outcome.stdout).has(`"Ann Lee" held "pay" at all times`)
  expect outcome.stderr.lines() == [
    `roles: a.csv:5: warning: group "barred<U+200B>" is not the same as "barred"`,
    `roles: a.csv:6: warning: person "Ann<U+00A0>Lee" is not the same as "Ann Lee"`,
    `roles: a.csv:5: warning: this membership has no effect, since group "barred<U+200B>" `
      + "has no rules and is in no group",
  ]
}

// The leaver is meant to be the person who has the grant.
fn with_leaver(granted: Str, leaver: Str) -> Text {
  header + """
    grant,person,{granted},pay,,
    deny,group,Leavers,pay,,
    member,person,{leaver},Leavers,2024-06-01,
    """
}

test "a denial that's missed because of a Turkish name's capitals is warned of" with scenarios {
  expect run_on_text(with_leaver("Yılmaz", "YILMAZ"), "--person Yılmaz a.csv") == CommandResult {
    stdout: """
      "Yılmaz" held "pay" at all times
        granted at all times by
          a.csv:2: person "Yılmaz" is granted "pay" at all times

      """,
    stderr: "roles: a.csv:4: warning: person \"YILMAZ\" is not the same as \"Yılmaz\"\n",
  }
}

test "a denial that's missed because of an apostrophe's style is warned of" with scenarios {
  expect run_on_text(with_leaver("O'Brien", "O\u{2bc}Brien")) == CommandResult {
    stdout: """
      "O'Brien" held "pay" at all times
        granted at all times by
          a.csv:2: person "O'Brien" is granted "pay" at all times
      "O\u{2bc}Brien" was never granted a role

      """,
    stderr: "roles: a.csv:4: warning: person \"O<U+02BC>Brien\" is not the same as \"O'Brien\"\n",
  }
}

test "a look-alike is set beside the closest spelling, and is still another person" with scenarios {
  text =
    header + "grant,person,Yılmaz,pay,,\ngrant,person,YILMAZ,pay,,\ngrant,person,Yilmaz,pay,,\n"
  expect run_on_text(text, "--person Yilmaz a.csv") == CommandResult {
    stdout: """
      "Yilmaz" held "pay" at all times
        granted at all times by
          a.csv:4: person "Yilmaz" is granted "pay" at all times

      """,
    stderr: """
      roles: a.csv:3: warning: person "YILMAZ" is not the same as "Yılmaz"
      roles: a.csv:4: warning: person "Yilmaz" is not the same as "YILMAZ"

      """,
  }
}

// Ann is meant to be among the leavers too, but the last line gets that wrong.
test "a denial that's missed because a group is misspelled, or is really a person, is warned of"
    with scenarios {
  (membership, reason) = each(
    ("member,person,Ann,Leavrs,2024-06-01,", `group "Leavrs" has no rules and is in no group`),
    ("member,group,Ann,Leavers,2024-06-01,", `group "Ann" has no members`),
  )
  text = header + """
    grant,person,Ann,pay,,
    grant,person,Bo,pay,,
    deny,group,Leavers,pay,,
    member,person,Bo,Leavers,2024-01-01,
    {membership}
    """
  expect run_on_text(text) == CommandResult {
    stdout: """
      "Ann" held "pay" at all times
        granted at all times by
          a.csv:2: person "Ann" is granted "pay" at all times
      "Bo" held "pay" until 2024-01-01
        granted until 2024-01-01 by
          a.csv:3: person "Bo" is granted "pay" at all times
      "Bo" was denied "pay" from 2024-01-01 onward
        granted from 2024-01-01 onward by
          a.csv:3: person "Bo" is granted "pay" at all times
        denied from 2024-01-01 onward by
          a.csv:5: person "Bo" is in group "Leavers" from 2024-01-01 onward
          a.csv:4: group "Leavers" is denied "pay" at all times

      """,
    stderr: "roles: a.csv:6: warning: this membership has no effect, since {reason}\n",
  }
}

test "the warnings about memberships are the model's, and come after all others" (
  drawn: List<Entry>,
  styles: [Style; 3],
) with scenarios {
  entries = drawn.sorted_by(entry => entry.file)
  facts = entries.map(entry => entry.draft.fact())
  written = export(entries, styles, at => entries[at].cells())
  var expected = List<Text>()
  for at, place in written.places {
    for one in membership_warnings(facts, at) { expected.push("roles: {place}: warning: {one}") }
  }

  with_tool(() => {
    printed = run_on(written).stderr.lines().map(line => "{line}")
    expect printed == printed.filter(line => not line.contains("this membership")) + expected
  })
}
