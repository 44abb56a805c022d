// The full report, on fixed files and beside the model's.
import server/scenarios
import ../audit { expect_true_chains }
import ../exports { Entry, Style, export }
import ../main { csv_line, header, headings, run_on, run_on_text, with_tool }
import ../model { Draft, report_headings }

test "people and roles are sorted, and quotes in a name are doubled" with scenarios {
  text = header + "grant,person,\"Z \"\"Z\"\"\",b,,\ngrant,person,A,c,,\ngrant,person,A,b,,"
  expect headings(run_on_text(text).stdout)
    == [`"A" held "b" at all times`, `"A" held "c" at all times`, `"Z ""Z""" held "b" at all times`]
}

test "the printed intervals are the model's" (drafts: List<Draft>) with scenarios {
  rows = drafts.map(draft => draft.row())
  outcome = run_on_text(header + rows.map(csv_line).join(""))
  expect outcome.exit_code == 0
  expect headings(outcome.stdout) == report_headings(rows)
}

fn expect_model_report(entries: [Entry], styles: [Style; 3]) {
  rows = entries.map(entry => entry.draft.row())
  written = export(entries, styles, at => entries[at].cells())
  with_tool(() => {
    outcome = run_on(written)
    expect outcome.exit_code == 0
    expect headings(outcome.stdout) == report_headings(rows)
    expect_true_chains(outcome.stdout, rows, written.places)
  })
}

test "records that are spread over untidy files give the model's report" (
  entries: List<Entry>,
  styles: [Style; 3],
) with scenarios {
  expect_model_report(entries, styles)
}

// Most generated lists are too short for one group to be reached by routes of different lengths.
test "a crowded world gives the model's report" (entries: [Entry; 32], styles: [Style; 3])
    with scenarios {
  expect_model_report(entries, styles)
}
