// Files with stray quotes in their notes, and files with real notes of several lines.
import ./csv_text { LineEnd, Note, bare_header, columns, csv_line, denial, header }
import ./input { BadLine, parse_records }
import ./records { Kind }

type Position = Int where 0 <= it <= 6

// All of these are read as the word.
type Spelling = plain | capitals | padded | oddly_padded

fn Spelling.of(self, word: Str) -> Text {
  match self {
    :plain => word
    :capitals => word.upper_ascii()
    :padded => " {word}\t"
    :oddly_padded => "\u{a0}{word}\u{3000}"
  }
}

data NotedRow { kind: Kind, spelling: Spelling, note: Note }

fn line_with_note(take cells: List<Text>, position: Position, note: Str, end: LineEnd) -> Text {
  cells.insert(position, note)
  csv_line(cells, end)
}

test "stray quotes in the notes never make a record vanish" (
  heading: Note,
  rows: List<NotedRow>,
  position: Position,
  end: LineEnd,
) {
  var text = line_with_note(columns, position, heading.written, end)
  for at, row in rows {
    cells: List<Text> = [row.spelling.of(row.kind.name), "person", "Ann", "role{at}", "", ""]
    text.add(line_with_note(cells, position, row.note.written, end))
  }

  records = parse_records("in.csv", text) catch _ {
    expect heading.has_stray_quote or rows.any(row => row.note.has_stray_quote)
    return
  }

  expect records.map(record => (record.kind, record.target))
    == List.filled_by(rows.size, at => (rows[at].kind, "role{at}"))
}

// Each bit of `marks` puts a ditto mark in one note. Each line has some notes before its cells, and
// the rest after them.
fn with_ditto_marks(
  lines: [List<Text>],
  notes: Int,
  before: Int,
  marks: Int,
  end: LineEnd,
) -> Text {
  var text = ""
  for line in 0..lines.size {
    var cells = copy lines[line]
    for note in 0..notes {
      is_ditto = ((marks >> (line * notes + note)) & 1) == 1
      cells.insert(if note < before { 0 } else { cells.size }, if is_ditto { "\"" } else { "" })
    }

    text.add(csv_line(cells, end))
  }

  text
}

// The harmful ways are too rare to be drawn, so this tries all the ways to put ditto marks in up to
// two notes on each side of the header and of the rows.
test "ditto marks in several columns never make a record vanish" {
  (before, after, records) = (each(0..=2), each(0..=2), each(1..=2))
  end = each(LineEnd.all)
  (lines, notes) = ([columns] + List.filled(records, denial), before + after)
  for marks in 0..1 << (notes * lines.size) {
    found = parse_records("in.csv", with_ditto_marks(lines, notes, before, marks, end)) catch _ {
      expect marks != 0
      continue
    }

    expect found.size == records
  }
}

// Each has a mistake in one of the two cells that can betray a record.
const bad_denials: List<List<Text>> = [
  ["denied", "person", "Ann", "pay", "", ""],
  ["", " GROUP", "Temps", "pay", "", ""],
  ["deny", "user", "Ann", "pay", "", ""],
]

test "stray quotes in one column never hide a record's mistake" {
  (bad, position) = (each(bad_denials), each(0..=6))
  (one, other) = (each(Note.all), each(Note.all))
  for lines in [[columns, bad, denial], [columns, denial, bad]] {
    for last in Note.all {
      text = line_with_note(lines[0], position, one.written, :lf)
        + line_with_note(lines[1], position, other.written, :lf)
        + line_with_note(lines[2], position, last.written, :lf)
      expect parse_records("in.csv", text) fails BadLine { .. }
    }
  }
}

test "ditto marks in several columns never hide a record's mistake" {
  (before, after, bad) = (each(0..=2), each(0..=2), each(bad_denials))
  lines: List<List<Text>> = each([columns, bad], [columns, bad, denial], [columns, denial, bad])
  notes = before + after
  for marks in 0..1 << (notes * lines.size) {
    text = with_ditto_marks(lines, notes, before, marks, :lf)
    expect parse_records("in.csv", text) fails BadLine { .. }
  }
}

table Cut | written: Str {
  comma   | ","
  lf      | "\n"
  cr_lf   | "\r\n"
  cr      | "\r"
}

table Words | written: Str {
  nothing   | ""
  before    | "grant approved"
  after     | "do not deny"
  longer    | "members"
  in_person | "in person"
  quoted    | "\"\"deny\"\""
  other_cut | "member;deny"
}

type Keyword = member | grant | deny | person | group
type Piece = keyword(Keyword, Spelling) | other(Words)

fn Piece.written(self) -> Text {
  match self {
    :keyword(word, spelling) => spelling.of(word.name)
    :other(words) => words.written
  }
}

// Returns the line that's blamed on a stray quote, or none if the file gives its one record.
fn stray_quote_in(text: Str) -> Int? {
  records = parse_records("in.csv", text) catch BadLine(e) {
    expect e.problem.message().contains("look for a stray quote")
    return e.line
  }

  expect records.map(record => (record.kind, record.target)) == [(:deny, "pay")]
  none
}

test "a note is refused exactly if it has a line break, and a piece that's just a keyword" (
  first: Piece,
  rest: List<(Cut, Piece)>,
  position: Position,
  end: LineEnd,
) {
  note = "\"{first.written()}{rest.map(((cut, piece)) => cut.written + piece.written()).join("")}\""
  is_refused = rest.any(((cut, _)) => cut != :comma)
    and (first is :keyword(_, _) or rest.any(((_, piece)) => piece is :keyword(_, _)))

  in_header =
    "\n" + line_with_note(columns, position, note, end) + line_with_note(denial, position, "", end)
  in_row =
    "\n" + line_with_note(columns, position, "", end) + line_with_note(denial, position, note, end)
  expect stray_quote_in(in_header) == if is_refused { 2 } else { none }
  expect stray_quote_in(in_row) == if is_refused { 3 } else { none }
}

test "a stray quote is blamed in any column, and before the row's other mistakes" {
  row = each(
    "\"deny\n\",person,Ann,pay,,",
    "grant,person,\"Ann,pay,,\ndeny,person,Bo\",pay,,",
    "grant,person,Ann,pay,,\"\ndeny,person,Ann,pay,\",",
  )
  expect stray_quote_in("{header}{row}\n") == 2
}

test "real notes beside each other are read as they are, even if they look like ditto marks" {
  long = each("\"one\ntwo\"", "\"\n\"", "\",,,,,,,,\n,,,,,,,,\"")
  short = each("member", "person", "\"review, deny\"", "\",deny,\"", "\",group,\"")
  notes = each("{long},{short}", "{short},{long}")
  expect stray_quote_in("{bare_header},{notes}\ndeny,person,Ann,pay,,,,\n") is none
  expect stray_quote_in("{bare_header},a,b\ndeny,person,Ann,pay,,,{notes}\n") is none
}

test "ditto marks that only swallow a blank row lose no record" {
  expect stray_quote_in("note,{header}\",,,,,,\n\",deny,person,Ann,pay,,\n") is none
}

test "a real heading of several lines may split the header into two halves of one width" {
  split_header = each(
    "a,kind,subject_type,subject,\"\n\",member,target,from,until",
    "a,kind,subject_type,subject,\",\n,\",member,target,from,until",
  )
  expect stray_quote_in("{split_header}\n,deny,person,Ann,,,pay,,\n") is none
}

test "ditto marks that join a blank row, the header and a record are refused" {
  text = "\",\n\",{bare_header},\"\n\",deny,person,Ann,pay,,,\n"
  expect stray_quote_in(text) == 1
}

test "a remark between ditto marks above the header doesn't pass for the header" {
  remark = each("# Exported", "#,{bare_header}")
  text = "\",\n{remark}\n\",{bare_header},\"\n\",deny,person,Ann,pay,,,\n"
  expect stray_quote_in(text) == 1
}
