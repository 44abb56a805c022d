// The full report, on fixed files and beside the model's.
import server/scenarios { CommandResult, run_command, write_file }
import ../audit { expect_true_chains }
import ../csv_text { file_of, header }
import ../exports { Entry, Style, export }
import ../main { answer, headings, run_on, run_on_text, with_tool }
import ../model { Draft, report_headings }

test "people and roles are sorted, and quotes in a name are doubled" with scenarios {
  text = header + "grant,person,\"Z \"\"Z\"\"\",b,,\ngrant,person,A,c,,\ngrant,person,A,b,,"
  expect headings(run_on_text(text).stdout)
    == [`"A" held "b" at all times`, `"A" held "c" at all times`, `"Z ""Z""" held "b" at all times`]
}

test "circles add nothing, and each file has its own order of columns" with scenarios {
  memberships = header + """
    member,person,Ann,A,2024-01-01,2024-09-01
    member,group,A,B,,
    member,group,B,A,,
    member,person,Bo,C,,
    member,group,C,C,,

    """
  rules = """
    Target,Kind,Subject,Subject_Type,Until,From
    pay,GRANT,B,Group,,
    pay,deny,A,group,2024-04-01,2024-03-01

    """
  with_tool(() => {
    write_file("m.csv", memberships)
    write_file("r.csv", rules)
    expect run_command("m.csv r.csv") == answer("""
      "Ann" held "pay" from 2024-01-01 until 2024-03-01
        granted from 2024-01-01 until 2024-03-01 by
          m.csv:2: person "Ann" is in group "A" from 2024-01-01 until 2024-09-01
          m.csv:3: group "A" is in group "B" at all times
          r.csv:2: group "B" is granted "pay" at all times
      "Ann" was denied "pay" from 2024-03-01 until 2024-04-01
        granted from 2024-03-01 until 2024-04-01 by
          m.csv:2: person "Ann" is in group "A" from 2024-01-01 until 2024-09-01
          m.csv:3: group "A" is in group "B" at all times
          r.csv:2: group "B" is granted "pay" at all times
        denied from 2024-03-01 until 2024-04-01 by
          m.csv:2: person "Ann" is in group "A" from 2024-01-01 until 2024-09-01
          r.csv:3: group "A" is denied "pay" from 2024-03-01 until 2024-04-01
      "Ann" held "pay" from 2024-04-01 until 2024-09-01
        granted from 2024-04-01 until 2024-09-01 by
          m.csv:2: person "Ann" is in group "A" from 2024-01-01 until 2024-09-01
          m.csv:3: group "A" is in group "B" at all times
          r.csv:2: group "B" is granted "pay" at all times
      "Bo" was never granted a role
      """)
  })
}

test "of two equally short chains, the one whose membership starts first is shown" with scenarios {
  text = header + """
    member,person,Ann,A,2024-02-01,2024-05-01
    member,person,Ann,B,2024-01-01,2024-06-01
    member,group,A,Staff,,
    member,group,B,Staff,,
    grant,group,Staff,pay,,

    """
  expect run_on_text(text) == answer("""
    "Ann" held "pay" from 2024-01-01 until 2024-06-01
      granted from 2024-01-01 until 2024-06-01 by
        a.csv:3: person "Ann" is in group "B" from 2024-01-01 until 2024-06-01
        a.csv:5: group "B" is in group "Staff" at all times
        a.csv:6: group "Staff" is granted "pay" at all times
    """)
}

test "a file that's named twice has its rules listed twice" with scenarios {
  text = header + """
    grant,person,"Ann ""Jo"" Lee",pay,2024-01-01T00:30:00+01:00,
    deny,person,"Ann ""Jo"" Lee",pya,,

    """
  warning = `roles: a.csv:3: warning: this denial has no effect, since role "pya" is never granted`
  expect run_on_text(text, "a.csv a.csv") == CommandResult {
    stdout: """
      "Ann ""Jo"" Lee" held "pay" from 2023-12-31T23:30:00Z onward
        granted from 2023-12-31T23:30:00Z onward by
          a.csv:2: person "Ann ""Jo"" Lee" is granted "pay" from 2023-12-31T23:30:00Z onward
        granted from 2023-12-31T23:30:00Z onward by
          a.csv:2: person "Ann ""Jo"" Lee" is granted "pay" from 2023-12-31T23:30:00Z onward

      """,
    stderr: "{warning}\n{warning}\n",
  }
}

test "the printed intervals are the model's" (drafts: List<Draft>) with scenarios {
  facts = drafts.map(draft => draft.fact())
  outcome = run_on_text(file_of(facts))
  expect outcome.exit_code == 0
  expect headings(outcome.stdout) == report_headings(facts)
}

fn expect_model_report(entries: [Entry], styles: [Style; 3]) {
  facts = entries.map(entry => entry.draft.fact())
  written = export(entries, styles, at => entries[at].cells())
  with_tool(() => {
    outcome = run_on(written)
    expect outcome.exit_code == 0
    expect headings(outcome.stdout) == report_headings(facts)
    expect_true_chains(outcome.stdout, facts, written.places)
  })
}

test "records that are spread over untidy files give the model's report" (
  entries: List<Entry>,
  styles: [Style; 3],
) with scenarios {
  expect_model_report(entries, styles)
}

// Most generated lists are too short for one group to be reached by routes of different lengths.
test "a crowded world gives the model's report" (entries: [Entry; 32], styles: [Style; 3])
    with scenarios {
  expect_model_report(entries, styles)
}
