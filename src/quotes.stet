// Looks for records that stray quotes have swallowed. A ditto mark in the notes of two rows is
// valid CSV, and makes one cell of all that's between them. Either its kind or its subject type
// betrays a record, since the other may be mistyped.
import ./values { is_kind, is_subject_type }

const line_breaks = ascii_set("\r\n")
const cuts = ascii_set(",\r\n")

// `own_records` is how many the row is meant to hold: none if it's the header, and otherwise one.
// Any more would be lost.
pub fn hides_record(row: [Text], typed_headings: [Text], own_records: Int) -> Bool {
  if not row.any(cell => has_line_break(cell)) { return false }
  swallows_record(row) or count_joined_records(row, typed_headings) > own_records
}

// Real notes run over several lines too, so a line break alone isn't enough.
pub fn swallows_record(row: [Text]) -> Bool {
  row.any(cell => has_line_break(cell) and has_keyword(cell))
}

// Ditto marks in different columns can join rows with no keyword in the cell that joins them. This
// counts the whole records in a row of several lines, if its ditto marks are taken as plain text.
fn count_joined_records(row: [Text], headings: [Text]) -> Int {
  kind_at = headings.find("kind") else return 0
  type_at = headings.find("subject_type") else return 0
  rows_as_typed(row).count(cells => {
    cells.size == headings.size and (is_kind(cells[kind_at]) or is_subject_type(cells[type_at]))
  })
}

// Splits a row wherever ditto marks may have joined cells or rows. Other cells stay whole.
pub fn rows_as_typed(row: [Text]) -> List<List<Text>> {
  var rows = List<List<Text>>(), cells = List<Text>()
  for cell in row {
    if not is_between_lone_quotes(cell) {
      cells.push(cell)
      continue
    }

    lines = cell.split('\n').list()
    for at, line in lines {
      // This may be a remark. If it's really a record, then `swallows_record` finds it.
      if 0 < at < lines.size - 1 and line.starts_with("#") { continue }
      if at > 0 { rows.push(replace(edit cells, [])) }
      for piece in line.split(',') { cells.push(piece) }
    }
  }

  rows.push(cells)
  rows
}

fn is_between_lone_quotes(cell: Str) -> Bool {
  pieces = cell.split_in(cuts)
  pieces[0].is_blank() and pieces[pieces.size - 1].is_blank()
}

fn has_line_break(text: Str) -> Bool { text.bytes.find_in(line_breaks) is not none }

fn has_keyword(text: Str) -> Bool {
  text.split_in(cuts).any(piece => is_kind(piece) or is_subject_type(piece))
}
