// Stray quotes that swallow a record, and real notes of several lines.
import server/scenarios
import ../csv_text { bare_header, noted_header }
import ../main { answer, bad_line, run_on_text }

const stray_quote =
  "a cell runs over several lines and seems to swallow a record, so look for a stray quote"

test "ditto marks that swallow a denial are refused" with scenarios {
  text = noted_header
    + "grant,person,Ann,pay,,,\"\n"
    + "deny,person,Ann,pay,2024-06-01,,left\n"
    + "grant,person,Bo,pay,,,\"\n"
  expect run_on_text(text) == bad_line(2, stray_quote)
}

test "ditto marks that swallow a denial with a mistyped kind are refused" with scenarios {
  kind = each("denied", "", "deny\u{200b}")
  text = noted_header + "grant,person,Ann,pay,,,\"\n{kind},person,Ann,pay,2024-06-01,,\"\n"
  expect run_on_text(text) == bad_line(2, stray_quote)
}

test "ditto marks in the first column are refused" with scenarios {
  text = "note,{bare_header}\r\n"
    + "first,grant,person,Ann,pay,,\r\n"
    + "\", DENY ,person,Ann,pay,2024-06-01,\r\n"
    + "\",grant,person,Bo,pay,,\r\n"
  expect run_on_text(text) == bad_line(3, stray_quote)
}

test "a ditto mark in the header is refused" with scenarios {
  text = "{bare_header},\"\ndeny,person,Ann,pay,,,\"\ngrant,person,Ann,pay,,,ok\n"
  expect run_on_text(text) == bad_line(1, stray_quote)
}

test "ditto marks in two columns can't turn a denial into headings" with scenarios {
  text = "note,{bare_header},\"\n\",deny,person,Ann,pay,,,\n"
  expect run_on_text(text) == bad_line(1, stray_quote)
}

test "ditto marks in four columns can't hide a denial in a cell of one line" with scenarios {
  text = "a,b,{bare_header},c,d\n"
    + "\",,deny,person,Ann,pay,,,\",\"\n"
    + ",\",grant,person,Ann,pay,,,,\n"
  expect run_on_text(text) == bad_line(2, stray_quote)
}

test "a real note may run over several lines, and speak of grants and denials" with scenarios {
  text = noted_header
    + "grant,person,Ann,pay,,,\"New member of staff,\ngrant approved, do not deny\"\n"
    + "deny,person,Ann,pay,2024-06-01,,\"review, deny\"\n"
  expect run_on_text(text) == answer("""
    "Ann" held "pay" until 2024-06-01
      granted until 2024-06-01 by
        a.csv:2: person "Ann" is granted "pay" at all times
    "Ann" was denied "pay" from 2024-06-01 onward
      granted from 2024-06-01 onward by
        a.csv:2: person "Ann" is granted "pay" at all times
      denied from 2024-06-01 onward by
        a.csv:4: person "Ann" is denied "pay" from 2024-06-01 onward
    """)
}
