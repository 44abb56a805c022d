import ./csv_text { LineEnd, Note, bare_header, columns, csv_line, denial, header }
import ./input { BadLine, Problem, parse_records }

fn lines_of_records(text: Str) -> List<Int> {
  parse_records("in.csv", text).map(record => record.origin.line)
}

test "a # is ordinary text unless it starts its line" {
  start = each(" ", "\t", "\u{feff}")
  expect lines_of_records("{header}{start}# Rules\n") fails BadLine {
    line: 2,
    problem: :bad_csv(:wrong_cell_count),
    ..,
  }

  expect lines_of_records("\"#\",{header}\"#1\",deny,person,#Ann,#pay,,") == [2]
}

test "a line of a quoted note is never a remark" {
  note = each("\"a\n#b\"", "\"5\"\" wide\n#b\n#\"\"c\"", "\"\r\n#\"")
  expect lines_of_records("#\"\n{bare_header},n\ndeny,person,Ann,pay,,,{note}\n#\"") == [3]
  expect lines_of_records(
    "{bare_header},n\ndeny,person,Ann,pay,,,\"a\n# b, deny\n\""
  ) fails BadLine { line: 2, problem: :stray_quote, .. }
}

test "a # in front of a record is refused, if no record could start that way" {
  text = each(
    "{header}#deny,person,Ann,pay,,",
    "Subject_Type,kind,subject,target,from,until\n#person,deny,Ann,pay,,",
    "from,until,kind,subject_type,subject,target\n#,,deny,person,Ann,pay",
    "\u{feff}until,from,kind,subject_type,subject,target\n#2024-01-01,,deny,person,Ann,pay",
  )
  expect lines_of_records(text) fails BadLine { line: 2, .. }
}

test "a record whose first cell starts with # is still read" {
  above = each("\u{feff}\n", " , \r\n", "# \"\n")
  rows = each(
    "ticket,{header}#4711,deny,person,Ann,pay,,",
    "\"#\",{header}#,\" DENY\",Group\u{a0},\"Lee, Ann\",pay,,",
    "subject,kind,subject_type,target,from,until\n#ops,deny,group,pay,,",
    "target,subject,from,until,subject_type,kind\r\n#2,\"Lee, Ann\",,,person,deny\r",
    "ticket,note,{header}#4711,\"see\n#4712\",deny,person,Ann,pay,,",
  )
  expect lines_of_records("{above}{rows}\n# End") == [3]
}

test "a record whose first cell starts with # stops the run if it has a mistake" {
  row = each(
    "#1,,denny,person,Ann,pay,,,",
    "#1,,deny,user,Ann,pay,,,",
    "#1,,deny,person,Ann,pay,2024-02-30,,",
    "#1,,deny,person,Ann,pay",
    "#1,late, urgent,deny,person,Ann,pay,,,",
    "#1,\",deny,person,Ann,pay,,,\"",
    "#1,\"a, b\",deny,person,Ann,pay,,,\"",
    "#1,,\",deny,person,Ann,pay,,\"a\n#b\",\"",
    "#1,,grant,person,Ann,pay,,,\"\n#2,,deny,person,Ann,pay,,,\"",
  )
  expect lines_of_records("ticket,a,{bare_header},b\n{row}\n") fails BadLine { line: 2, .. }
}

test "a stray quote stops the run even if its record's first line passes for a remark" {
  row = "#1,\"see\n#2\",deny,person,Ann,pay,,,\""
  expect lines_of_records("ticket,a,{bare_header},b\n{row}\n") fails BadLine {
    line: 3,
    problem: :bad_csv(:bare_quote),
    ..,
  }
}

test "free text is a remark whatever the first column is" {
  remark = each(
    "# Kinds: member, grant, deny",
    "# by role, date, person",
    "# Rules,,,,,,",
    "# 5\" binder, by group, person, member",
    "# was: deny,person,Ann,pay",
    "# see,\"the old list",
    "# one\rtwo, deny\r\r",
  )
  expect lines_of_records("note,{header}{remark}\n\"a\",deny,person,Ann,pay,,\n{remark}") == [3]
}

test "a line that starts with # and has few commas is still a row if it looks like a record" {
  row = each("#1,deny,person", "#1,deny,person,Ann", "# Leave\rx,deny,person")
  expect lines_of_records("ticket,{header}{row}\n") fails BadLine { line: 2, .. }
}

test "a broken record with few commas is a row, by each sign that betrays one" {
  text = each(
    "ticket,a,{header}#1,\"see\n#2\",denny,person,Ann,pay,,",
    "ticket,{header}#1,\"deny,person\"",
    "ticket,a,b,{header}#2\",deny,person",
  )
  expect lines_of_records(text) fails BadLine { line: 2, .. }
}

test "a record above the header is refused, even if each of its lines could be a remark" {
  text = "#ops,deny,group,\"see\n#2\",pay,,\nsubject,kind,subject_type,note,target,from,until\n"
  expect lines_of_records(text) fails BadLine { line: 1, .. }
}

test "a lone CR can't hide a record in a remark" {
  record = each("deny,person,Ann,pay,,", `"deny","person","Lee, Ann","pay","",""`)
  expect lines_of_records("{header}# Leave\r{record}\n") fails BadLine {
    line: 2,
    problem: :bad_csv(:bare_cr),
    ..,
  }
}

// What a file gives, apart from the names in it and the hint about commas.
type Reading = records(List<Int>) | refused(line: Int, problem: Problem)

fn reading_of(text: Str) -> Reading {
  :records(lines_of_records(text) catch e { return :refused(e.line, e.problem) })
}

type Position = Int where 0 <= it < 8

type RealNote = Note where not it.has_stray_quote

// Each swap changes the order of the columns.
data Layout {
  notes: [RealNote?; 2],
  swaps: List<(Position, Position)>,
  has_mark: Bool,
  end: LineEnd,
}

// Returns each column's heading, and its cell in a denial.
fn Layout.columns(self) -> List<(Text, Text)> {
  var pairs = List.filled_by(columns.size, at => (columns[at], denial[at]))

  // With the subject first, most layouts let a valid record start with #.
  pairs.swap(0, 2)
  for note in @notes {
    if note is some(one) { pairs.insert(pairs.size / 2, ("note", one.written)) }
  }

  for (one, other) in @swaps { pairs.swap(one % pairs.size, other % pairs.size) }
  pairs
}

fn Layout.headings(self) -> List<Text> { @columns().map(pair => pair.0) }

fn Layout.denial(self) -> List<Text> { @columns().map(pair => pair.1) }

fn Layout.reading(self, rows: [List<Text>]) -> Reading {
  mark = if @has_mark { "\u{feff}" } else { "" }
  reading_of(mark + rows.map(cells => csv_line(cells, @end)).join(""))
}

fn with_prefix(prefix: Str, take cells: List<Text>) -> List<Text> {
  cells[0].insert(0, prefix)
  cells
}

// Puts the cells below the header, and then above it.
fn expect_hash_is_letter(layout: Layout, cells: [Text]) {
  (hashed, lettered) = (with_prefix("#", cells), with_prefix("T", cells))
  headings = layout.headings()
  expect layout.reading([headings, hashed]) == layout.reading([headings, lettered])
  expect layout.reading([hashed, headings]) == layout.reading([lettered, headings])
}

test "a valid record is never a remark, wherever it stands" (layout: Layout) {
  (first, cells) = (layout.columns()[0].0, layout.denial())
  if first is "subject" | "target" | "note" and not cells[0].starts_with("\"") {
    expect_hash_is_letter(layout, cells)
  }
}

test "a one-line record that lacks a cell, or has a wrong one, is never a remark" (layout: Layout) {
  cells = layout.denial().map(cell => cell.replace("\n", " "))
  for at in 0..cells.size {
    expect_hash_is_letter(layout, cells[..at] + cells[at + 1..])
    for wrong in ["", "N/A", "\"", "a\rb"] {
      expect_hash_is_letter(layout, cells[..at] + ["{wrong}"] + cells[at + 1..])
    }
  }
}

test "a header that starts with # is never a remark" (layout: Layout) {
  expect layout.reading([["#"] + layout.headings(), ["#1"] + layout.denial()]) == :records([2])
}

table Piece | written: Str {
  nothing   | ""
  space     | " "
  words     | " Leeds and York"
  inches    | " 5\" binder"
  opening   | "\"see"
  kind      | "deny"
}

test "free text is a remark if it has three commas at most, or only commas after its first" (
  layout: Layout,
  first: Piece,
  rest: List<Piece>,
) {
  line = with_prefix("#", ([first] + rest).map(piece => "{piece.written}"))
  reading = layout.reading([line, ["n"] + layout.headings(), line, ["1"] + layout.denial(), line])
  if rest.size <= 3 or rest.all(piece => piece == :nothing) {
    expect reading == :records([4])
  } else {
    expect reading is :refused(1, _)
  }
}
