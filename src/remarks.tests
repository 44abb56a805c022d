import ./input { BadLine, parse_records }

const columns = "kind,subject_type,subject,target,from,until"

fn lines_of_records(text: Str) -> List<Int> {
  parse_records("in.csv", text).map(record => record.origin.line)
}

test "a # is ordinary text unless it starts its line" {
  start = each(" ", "\t", "\u{feff}")
  expect lines_of_records("{columns}\n{start}# Rules\n") fails BadLine {
    line: 2,
    problem: :bad_csv(:wrong_cell_count),
  }

  expect lines_of_records("\"#\",{columns}\n\"#1\",deny,person,#Ann,#pay,,") == [2]
}

test "the lines of a quoted note belong to that note" {
  note = each("\"a\n#b\"", "\"5\"\" wide\n#b\n#\"\"c\"", "\"\r\n#\"")
  expect lines_of_records("#\"\n{columns},n\ndeny,person,Ann,pay,,,{note}\n#\"") == [3]
  expect lines_of_records("{columns},n\ndeny,person,Ann,pay,,,\"a\n# b, deny\n\"") fails BadLine {
    line: 2,
    problem: :stray_quote,
  }
}

test "a # in front of a record is refused, if no record could start that way" {
  text = each(
    "{columns}\n#deny,person,Ann,pay,,",
    "Subject_Type,kind,subject,target,from,until\n#person,deny,Ann,pay,,",
    "from,until,kind,subject_type,subject,target\n#,,deny,person,Ann,pay",
    "\u{feff}until,from,kind,subject_type,subject,target\n#2024-01-01,,deny,person,Ann,pay",
  )
  expect lines_of_records(text) fails BadLine { line: 2, .. }
}

test "a record whose first cell starts with # is still read" {
  above = each("\u{feff}\n", " , \r\n", "# \"\n")
  rows = each(
    "ticket,{columns}\n#4711,deny,person,Ann,pay,,",
    "\"#\",{columns}\n#,\" DENY\",Group\u{a0},\"Lee, Ann\",pay,,",
    "subject,kind,subject_type,target,from,until\n#ops,deny,group,pay,,",
    "target,subject,from,until,subject_type,kind\r\n#2,\"Lee, Ann\",,,person,deny\r",
    "ticket,note,{columns}\n#4711,\"see\n#4712\",deny,person,Ann,pay,,",
  )
  expect lines_of_records("{above}{rows}\n# End") == [3]
}

test "such a record stops the run if it has a mistake" {
  row = each(
    "#1,,denny,person,Ann,pay,,,",
    "#1,,deny,user,Ann,pay,,,",
    "#1,,deny,person,Ann,pay,2024-02-30,,",
    "#1,,deny,person,Ann,pay",
    "#1,late, urgent,deny,person,Ann,pay,,,",
    "#1,\",deny,person,Ann,pay,,,\"",
    "#1,\"a, b\",deny,person,Ann,pay,,,\"",
    "#1,,\",deny,person,Ann,pay,,\"a\n#b\",\"",
    "#1,,grant,person,Ann,pay,,,\"\n#2,,deny,person,Ann,pay,,,\"",
  )
  expect lines_of_records("ticket,a,{columns},b\n{row}\n") fails BadLine { line: 2, .. }
}

test "a stray quote stops the run even if its record's first line passes for a remark" {
  row = "#1,\"see\n#2\",deny,person,Ann,pay,,,\""
  expect lines_of_records("ticket,a,{columns},b\n{row}\n") fails BadLine {
    line: 3,
    problem: :bad_csv(:bare_quote),
  }
}

test "free text is a remark whatever the first column is" {
  remark = each(
    "# Kinds: member, grant, deny",
    "# by role, date, person",
    "# Rules,,,,,,",
    "# 5\" binder, by group, person, member",
    "# was: deny,person,Ann,pay",
    "# see,\"the old list",
    "# one\rtwo, deny\r\r",
  )
  expect lines_of_records("note,{columns}\n{remark}\n\"a\",deny,person,Ann,pay,,\n{remark}") == [3]
}

test "a line with few commas is still a row if it looks like a record" {
  row = each("#1,deny,person", "#1,deny,person,Ann", "# Leave\rx,deny,person")
  expect lines_of_records("ticket,{columns}\n{row}\n") fails BadLine { line: 2, .. }
}

test "a record above the header is refused, even if each of its lines could be a remark" {
  text = "#ops,deny,group,\"see\n#2\",pay,,\nsubject,kind,subject_type,note,target,from,until\n"
  expect lines_of_records(text) fails BadLine { line: 1, .. }
}

test "a lone CR can't hide a record in a remark" {
  record = each("deny,person,Ann,pay,,", `"deny","person","Lee, Ann","pay","",""`)
  expect lines_of_records("{columns}\n# Leave\r{record}\n") fails BadLine {
    line: 2,
    problem: :bad_csv(:bare_cr),
  }
}

// What a file gives, apart from the names in it.
type Reading = records(List<Int>) | refused(BadLine)

fn reading_of(text: Str) -> Reading {
  :records(lines_of_records(text) catch e { return :refused(e) })
}

type Position = Int where 0 <= it < 8

table Note | written: Str {
  blank    | ""
  ticket   | "#4711"
  quoted   | "\"Lee, Ann\""
  long     | "\"see\n#4712\""
}

// Each swap changes the order of the columns.
data Layout { notes: [Note?; 2], swaps: List<(Position, Position)>, has_mark: Bool, has_cr: Bool }

// Returns each column's heading, and its cell in a denial.
fn Layout.columns(self) -> List<(Text, Text)> {
  var pairs: List<(Text, Text)> = [
    ("subject", "Ann"),
    ("kind", "deny"),
    ("subject_type", "person"),
    ("target", "pay"),
    ("from", ""),
    ("until", ""),
  ]
  for note in @notes {
    if note is some(one) { pairs.insert(pairs.size / 2, ("note", one.written)) }
  }

  for (one, other) in @swaps { pairs.swap(one % pairs.size, other % pairs.size) }
  pairs
}

fn Layout.header(self) -> Text { @columns().map(pair => pair.0).join(",") }

fn Layout.denial(self) -> List<Text> { @columns().map(pair => pair.1) }

fn Layout.file(self, rows: [Text]) -> Text {
  (mark, end) = (if @has_mark { "\u{feff}" } else { "" }, if @has_cr { "\r\n" } else { "\n" })
  mark + rows.map(row => row + end).join("")
}

// Puts the cells below the header, and then above it.
fn expect_hash_is_letter(layout: Layout, cells: [Text]) {
  (row, header) = (cells.join(","), layout.header())
  expect reading_of(layout.file([header, "#{row}"])) == reading_of(layout.file([header, "T{row}"]))
  expect reading_of(layout.file(["#{row}", header])) == reading_of(layout.file(["T{row}", header]))
}

test "a valid record is never a remark, wherever it stands" (layout: Layout) {
  (first, cells) = (layout.columns()[0].0, layout.denial())
  if first is "subject" | "target" | "note" and not cells[0].starts_with("\"") {
    expect_hash_is_letter(layout, cells)
  }
}

test "nor is a record of one line that lacks a cell, or has a wrong one" (layout: Layout) {
  cells = layout.denial().map(cell => cell.replace("\n", " "))
  for at in 0..cells.size {
    expect_hash_is_letter(layout, cells[..at] + cells[at + 1..])
    for wrong in ["", "N/A", "\"", "a\rb"] {
      expect_hash_is_letter(layout, cells[..at] + ["{wrong}"] + cells[at + 1..])
    }
  }
}

test "nor is a header" (layout: Layout) {
  (header, denial) = (layout.header(), layout.denial().join(","))
  expect reading_of(layout.file(["#,{header}", "#1,{denial}"])) == :records([2])
}

table Piece | written: Str {
  nothing   | ""
  space     | " "
  words     | " Leeds and York"
  inches    | " 5\" binder"
  opening   | "\"see"
  kind      | "deny"
}

test "other text is a remark if it has three commas at most, or only commas after its first" (
  layout: Layout,
  first: Piece,
  rest: List<Piece>,
) {
  line = "#" + ([first] + rest).map(piece => piece.written).join(",")
  header = "n,{layout.header()}"
  denial = "1,{layout.denial().join(",")}"
  reading = reading_of(layout.file([line, header, line, denial, line]))
  if rest.size <= 3 or rest.all(piece => piece == :nothing) {
    expect reading == :records([4])
  } else {
    expect reading is :refused(BadLine { line: 1, .. })
  }
}
