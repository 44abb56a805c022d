// Remarks, and the lines that start with # and are rows.
import server/scenarios
import ../answers { Asked }
import ../csv_text { bare_header, header, noted_header }
import ../exports { Entry, Style, export }
import ../main {
  answer, bad_kind, bad_line, hint, run_on, run_on_text, time_rule, with_tool, wrong_width,
}

const no_kind_column = "the header has no 'kind' column"

test "remarks may stand anywhere, and count as lines" with scenarios {
  text = """
    # Exported on 2024-07-01
    #
    kind,subject_type,subject,target,from,until
    # Finance
    member,person,Ann,Finance,2024-01-01,

    # Rules
    grant,group,Finance,pay,,
    # End of export
    """
  expect run_on_text(text) == answer("""
    "Ann" held "pay" from 2024-01-01 onward
      granted from 2024-01-01 onward by
        a.csv:5: person "Ann" is in group "Finance" from 2024-01-01 onward
        a.csv:8: group "Finance" is granted "pay" at all times
    """)
}

test "a remark may follow a byte order mark" with scenarios {
  text = "\u{feff}#TYPE Directory.Export\r\n"
    + "\"kind\",\"subject_type\",\"subject\",\"target\",\"from\",\"until\"\r\n"
    + "\"grant\",\"person\",\"Ann\",\"pay\",\"\",\"\"\r\n"
    + "# End of export\r\n"
  expect run_on_text(text, "--from 2024-04-01 a.csv") == answer("""
    "Ann" held "pay" from 2024-04-01 onward
      granted from 2024-04-01 onward by
        a.csv:3: person "Ann" is granted "pay" at all times
    """)
}

test "a remark's commas and quotes mean nothing" with scenarios {
  text = """
    # from HR, 5" binder
    kind,subject_type,subject,target,from,until
    # see,"the old list
    grant,person,Ann,pay,,
    # and the new one"
    grant,person,Bo,pay,,2024-06-01
    """
  expect run_on_text(text) == answer("""
    "Ann" held "pay" at all times
      granted at all times by
        a.csv:4: person "Ann" is granted "pay" at all times
    "Bo" held "pay" until 2024-06-01
      granted until 2024-06-01 by
        a.csv:6: person "Bo" is granted "pay" until 2024-06-01
    """)
}

test "remarks count as lines in an error" with scenarios {
  text = "# Exported on 2024-07-01\n{header}grant,person,Ann,pay,,\n"
    + "# Leave\ndeny,person,Ann,pay,2024-02-30,\n"
  expect run_on_text(text) == bad_line(5, "'from' {time_rule}")
}

test "a file with nothing but remarks is refused as an empty file is" with scenarios {
  text = each("", "# Exported on 2024-07-01\n# End of export\n", "\u{feff}#\r\n#", "# Rules,,,,,\n")
  expect run_on_text(text) == bad_line(1, no_kind_column)
}

// Puts the position of its entry in place of each file and line that's cited.
fn citing_entries(printed: Str, places: [Text]) -> Text {
  var text: Text = printed
  for at, place in places { text = text.replace(" {place}: ", " entry {at}: ") }
  text
}

test "remarks change nothing in the answer but its line numbers" (
  entries: List<Entry>,
  styles: [Style; 3],
  asked: Asked?,
) with scenarios {
  var plain_styles = copy styles
  for edit style in plain_styles {
    style.first_remarks = [none, none]
    style.last_remarks = [none, none]
  }

  remarked = export(entries, styles, at => entries[at].cells())
  plain = export(
    entries.map(entry => Entry { ..entry, remarks_above: [none, none] }),
    plain_styles,
    at => entries[at].cells(),
  )
  options = asked?.options() else ""
  with_tool(() => {
    (outcome, expected) = (run_on(remarked, options), run_on(plain, options))
    expect outcome.exit_code == expected.exit_code
    expect citing_entries(outcome.stdout, remarked.places)
      == citing_entries(expected.stdout, plain.places)
    expect citing_entries(outcome.stderr, remarked.places)
      == citing_entries(expected.stderr, plain.places)
  })
}

test "a # in a name or a note starts no remark" with scenarios {
  text = noted_header + """
    grant,person,Ann,till #2,,,"asked for in ticket
    #4711"
    # Added later
    grant,person,Bo,till #2,,,# checked
    """
  expect run_on_text(text) == answer("""
    "Ann" held "till #2" at all times
      granted at all times by
        a.csv:2: person "Ann" is granted "till #2" at all times
    "Bo" held "till #2" at all times
      granted at all times by
        a.csv:5: person "Bo" is granted "till #2" at all times
    """)
}

test "an indented # starts no remark" with scenarios {
  text = "# Exported on 2024-07-01\n{header}  # Rules\ngrant,person,Ann,pay,,\n"
  expect run_on_text(text) == bad_line(3, wrong_width)
}

test "a header may start with #" with scenarios {
  text = "# Offices: Leeds, York, Hull, Bath\r\n"
    + "#,{bare_header}\r\n"
    + "# Rules,,,,,,\r\n"
    + "#1,grant,person,Ann,pay,,\r\n"
    + "2,deny,person,Ann,pay,2024-06-01,\r\n"
    + "# End of export\r\n"
  expect run_on_text(text) == answer("""
    "Ann" held "pay" until 2024-06-01
      granted until 2024-06-01 by
        a.csv:4: person "Ann" is granted "pay" at all times
    "Ann" was denied "pay" from 2024-06-01 onward
      granted from 2024-06-01 onward by
        a.csv:4: person "Ann" is granted "pay" at all times
      denied from 2024-06-01 onward by
        a.csv:5: person "Ann" is denied "pay" from 2024-06-01 onward
    """)
}

test "a denial that starts with a ticket number still wins" with scenarios {
  text = "ticket,{header}T-1,grant,person,Ann,pay,,\n# Leave\n#4711,deny,person,Ann,pay,,\n"
  expect run_on_text(text) == answer("""
    "Ann" was denied "pay" at all times
      granted at all times by
        a.csv:2: person "Ann" is granted "pay" at all times
      denied at all times by
        a.csv:4: person "Ann" is denied "pay" at all times
    """)
}

test "a denial of two lines that each start with # still wins" with scenarios {
  text = """
    subject,kind,subject_type,note,target,from,until
    Ann,grant,person,,pay,,
    Ann,member,person,,#ops,,
    #ops,deny,group,"see
    #2",pay,,

    """
  expect run_on_text(text) == answer("""
    "Ann" was denied "pay" at all times
      granted at all times by
        a.csv:2: person "Ann" is granted "pay" at all times
      denied at all times by
        a.csv:3: person "Ann" is in group "#ops" at all times
        a.csv:4: group "#ops" is denied "pay" at all times
    """)
}

test "a # doesn't switch a denial off" with scenarios {
  text = "{header}grant,person,Ann,pay,,\n#deny,person,Ann,pay,,\n"
  expect run_on_text(text) == bad_line(3, bad_kind + hint)
}

test "a denial that starts with # and is cut short is refused" with scenarios {
  text = "ticket,{header}#1,grant,person,Ann,pay,,\n#2,deny,person,Ann\n"
  expect run_on_text(text) == bad_line(3, wrong_width)
}

test "a denial that starts with # and lacks a cell is refused" with scenarios {
  text = "ticket,note,{header}#1,,grant,person,Ann,pay,,\n#2,deny,person,Ann,pay,2024-06-01,\n"
  expect run_on_text(text) == bad_line(3, wrong_width + hint)
}

test "a spreadsheet's error in place of a kind is refused" with scenarios {
  text = "{header}grant,person,Ann,pay,,\n#N/A,person,Ann,pay,,\n"
  expect run_on_text(text) == bad_line(3, bad_kind + hint)
}

test "a lone CR can't hide a denial in a remark above the header" with scenarios {
  text =
    "# Leavers\r{bare_header}\rdeny,person,Ann,pay,,\r# Grants\n{header}grant,person,Ann,pay,,\n"
  expect run_on_text(text) == bad_line(1, "a CR isn't followed by an LF" + hint)
}

test "free text with four commas is refused" with scenarios {
  text = "{header}grant,person,Ann,pay,,\n# Offices: Leeds, York, Hull, Bath, Derby\n"
  expect run_on_text(text) == bad_line(3, wrong_width + hint)
}

test "the limit on commas is only mentioned for a row that starts with # and is over it"
    with scenarios {
  (text, line, message) = each(
    ("\u{feff}# a, b, c, d, e\r\n{header}", 1, no_kind_column + hint),
    ("ticket,{header}#1,deny,person,Ann\n", 2, wrong_width),
    ("ticket,{header}#1,deny,person,Ann,pay,,\n2,deny,person,Ann,pay,\n", 3, wrong_width),
  )
  expect run_on_text(text) == bad_line(line, message)
}
