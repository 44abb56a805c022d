import ./csv_text { columns, csv_line, header, in_quotes }
import ./quotes { swallows_record }

test "each kind of record is read, with its line" {
  records = parse_records(
    "in.csv",
    header + """
      member,person,"Lee, Ann",Finance,1970-01-02,1970-01-03

      grant,group,Finance,pay,,1970-01-01T00:01:00Z
      ,,,,,
      deny,person,Bo,pay,1970-01-01,
      """,
  )
  expect records.map(record => (record.kind, record.subject, record.target)) == [
    (:member, :person("Lee, Ann"), "Finance"),
    (:grant, :group("Finance"), "pay"),
    (:deny, :person("Bo"), "pay"),
  ]
  expect records.map(record => record.span) == [
    Span { start: 86_400, end: 172_800 },
    Span { start: open_start, end: 60 },
    Span { start: 0, end: open_end },
  ]
  expect records.map(record => record.origin.line) == [2, 4, 6]
}

test "a spreadsheet's export is read like a plain file" {
  exported = "\u{feff}Ticket,Until,From,Target,Subject,Subject_Type, Kind\r\n"
    + "T-1,,, pay ,Rene\u{301}\u{a0},Person,DENY\r\n"
  expect parse_records("in.csv", exported)
    == parse_records("in.csv", header + "deny,person,Ren\u{e9},pay,,")
}

fn problem_with(row: Str) -> Problem? {
  _ = parse_records("in.csv", "{header}grant,person,Ann,pay,,\n{row}\n") catch e {
    return if e.line == 3 { e.problem } else { none }
  }

  none
}

test "a row that can't be understood is refused, with its line" {
  expect problem_with("denied,person,Ann,pay,,") == :bad_kind
  expect problem_with("deny,user,Ann,pay,,") == :bad_subject_type
  expect problem_with("deny,person, ,pay,,") == :bad_name("subject")
  expect problem_with("deny,person,Ann,\"pay\nroll\",,") == :bad_name("target")
  expect problem_with("deny,person,Ann,pay,2023-02-29,") == :bad_time("from")
  expect problem_with("deny,person,Ann,pay,,never") == :bad_time("until")
  expect problem_with("deny,person,Ann,pay,2024-01-01,2024-01-01") == :empty_span
  expect problem_with("deny,person,Ann,pay,2024-01-02,2024-01-01") == :empty_span
  expect problem_with("deny,person,Ann,pay,2024-01-01") == :bad_csv(:wrong_cell_count)
  expect problem_with("deny,person,\"Ann,pay,,") == :bad_csv(:unclosed_quote)
}

test "the header has to name each column once" {
  expect parse_records("in.csv", header).is_empty()
  expect parse_records("in.csv", "") fails BadLine { line: 1, problem: :missing_column("kind"), .. }
  expect parse_records("in.csv", "kind,subject_type,subject,target,from,to") fails BadLine {
    line: 1,
    problem: :missing_column("until"),
    ..,
  }

  expect parse_records("in.csv", "Until,{header}") fails BadLine {
    line: 1,
    problem: :bad_csv(:duplicate_column),
    ..,
  }
}

test "names that are only alike are kept apart" {
  name = each("Ann", "ann", "team2", "team\u{b2}", "on call", "on  call")
  expect parse_records("in.csv", "{header}member,person,{name},{name},,")
      .map(record => (record.subject, record.target))
    == [(:person(name), name)]
}

test "a missing column is named in the message" {
  expect Problem.missing_column("until").message() == "the header has no 'until' column"
}

test "other columns are ignored, even if they share a heading" {
  others = each("Comment,Comment", "Note,note", " , ")
  expect parse_records("in.csv", "{others},{header}a,b,deny,person,Ann,pay,,")
    == parse_records("in.csv", "{header}deny,person,Ann,pay,,")
}

test "a spreadsheet's empty row is skipped above the header too" {
  expect parse_records("in.csv", ",,,,,\n{header}deny,person,Ann,pay,,")
    == parse_records("in.csv", "\n{header}deny,person,Ann,pay,,")
}

type Position = Int where 0 <= it < 10
type BlankRows = Int where 0 <= it <= 2

// Few enough that they often repeat, and some come close to a heading that matters.
table OtherHeading | written: Str {
  empty            | ""
  space            | " "
  note             | "note"
  capital_note     | "Note "
  plural           | "kinds"
  longer           | "valid until"
}

data OtherColumn { heading: OtherHeading, position: Position, cell: Text }

test "nothing that the layout ignores changes what a file says" (
  others: List<OtherColumn>,
  blank_rows: [BlankRows; 3],
) {
  var headings = copy columns
  var cells: List<Text> = ["deny", "person", "Ann", "pay", "1970-01-02", "1970-01-03"]
  for other in others {
    at = other.position % (headings.size + 1)
    headings.insert(at, other.heading.written)
    cells.insert(at, other.cell)
  }

  blank = csv_line(headings.map(_ => in_quotes(" ")))
  text = blank.repeat(blank_rows[0])
    + csv_line(headings.map(in_quotes))
    + blank.repeat(blank_rows[1])
    + csv_line(cells.map(in_quotes))
    + blank.repeat(blank_rows[2])

  // quotes.tests says which notes these are.
  if swallows_record(cells) {
    expect parse_records("in.csv", text) fails BadLine { problem: :stray_quote, .. }
    return
  }

  expect parse_records("in.csv", text) == [
    Record {
      kind: :deny,
      subject: :person("Ann"),
      target: "pay",
      span: Span { start: 86_400, end: 172_800 },
      origin: Origin { file: "in.csv", line: blank_rows[0] + blank_rows[1] + 2 },
    },
  ]
}

test "a column that matters can't be given twice, however it's spelled" {
  name = each(Column.all).name
  again = each("{name}", " {name.upper_ascii()}")
  expect parse_records("in.csv", "\n{again},{header}") fails BadLine {
    line: 2,
    problem: :bad_csv(:duplicate_column),
    ..,
  }
}

test "broken CSV is reported at the line where its row begins" {
  expect problem_with("deny,person,Ann,pay,,\"\n# a 5\" binder") == :bad_csv(:text_after_quote)
  expect problem_with("deny,person,\"Ann\n\",\"pay,,") == :bad_csv(:unclosed_quote)
  expect parse_records("in.csv", "#\n\n\"a\nb\",5\",{header}") fails BadLine {
    line: 3,
    problem: :bad_csv(:bare_quote),
    ..,
  }
}
