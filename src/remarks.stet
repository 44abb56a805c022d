// Takes the remarks out of a file, before it's read as CSV. A row can start with # too, as with a
// ticket number or a spreadsheet's #N/A. That isn't free text, and could be a denial.
import csv
import ./broken_records { Shape, hides_record_after_cr, is_broken_record, shape_under }
import ./layout {
  Row, are_kept, could_be_damaged_record, lacks_only_remarks, quotes_in, says, starts_with_record,
  text_from,
}
import ./records { Record }
import ./values { is_kind, is_subject_type }

const byte_order_mark = "\u{feff}"

// Leaves an empty line in place of each remark, so that every row stays on its line.
pub fn without_remarks(text: Str) -> Text {
  claim lacks_only_remarks(result, text)

  var kept = List<Str>(), rest: Str = text.trim_prefix(byte_order_mark)
  var shape: Shape? = none, is_in_quotes = false
  lines = text.split('\n').list()
  for at, line in lines {
    invariant kept.size == at and are_kept(kept, lines)
    invariant is_in_quotes == (quotes_in(kept) % 2 == 1)
    invariant if at < lines.size { rest == text_from(lines, at) }

    written = if at == 0 { line.trim_prefix(byte_order_mark) } else { line }
    if not is_in_quotes and is_remark(written, rest, shape) {
      kept.push("")
    } else {
      kept.push(line)
      if not is_in_quotes and shape is none { shape = shape_under(first_row(rest)) }
      if line.count("\"") % 2 == 1 { is_in_quotes = not is_in_quotes }
    }

    proof next_line_follows(lines, at)
    rest = rest.cut('\n').1 else ""
  }

  kept.join("\n")
}

proof fn next_line_follows(lines: [List<u8>], at: Size) {
  require at < lines.size, not lines[at].has('\n')
  claim if at + 1 < lines.size { text_from(lines, at).cut('\n').1 == text_from(lines, at + 1) }

  if at + 1 < lines.size {
    first = csv.without_bom(lines[at], at == 0)
    prove lines[at..].join("\n") == lines[at] + "\n" + text_from(lines, at + 1)
    prove text_from(lines, at) == first + "\n" + text_from(lines, at + 1)
  }
}

// `rest` is the file from the start of this line, since a row may run over several. There's no
// `shape` until the header has been passed.
fn is_remark(line: Str, rest: Str, shape: Shape?) -> Bool {
  claim if result { line.starts_with("#") }
  claim if result { not could_be_damaged_record(line) }
  claim if result { not starts_with_record(rest) }

  if not line.starts_with("#") { return false }

  // The commas keep a header or a record of one line, even if a cell is missing or wrong.
  if has_commas_of_row(line) { return false }

  // What's left has few commas, so it's only a whole record if quotes join it to later lines.
  csv_cells = first_row(rest)
  if could_be_whole_record(csv_cells) { return false }
  proof valid_records_are_whole(csv_cells)

  // No valid record gets this far. A badly broken one is kept too, so that the file is refused.
  expected = shape else return true
  not hides_record_after_cr(line, expected) and not is_broken_record(line, csv_cells, expected)
}

// Says that the line with this number would be a row for its commas alone, though it starts with #.
pub fn has_too_many_commas(text: Str, line_number: Int) -> Bool {
  line = text.trim_prefix(byte_order_mark).split('\n').get(line_number - 1) else return false
  line.starts_with("#") and has_commas_of_row(line)
}

// A record that lacks a cell still has four commas. But a spreadsheet pads a remark with them too.
fn has_commas_of_row(line: Str) -> Bool {
  line.count(",") >= 4 and line.trim_suffix("\r").trim_end_chars(",").has(',')
}

// This needs no header, since sorting a file can put its records above that.
fn could_be_whole_record(cells: [Text]) -> Bool {
  cells.size >= 6 and cells.any(cell => is_kind(cell)) and cells.any(cell => is_subject_type(cell))
}

proof fn valid_records_are_whole(cells: [Text]) {
  claim every headings: Row, record: Record {
    if says(headings.cells, cells, record) { could_be_whole_record(cells) }
  }
}

// Returns no cells if the row isn't valid CSV.
fn first_row(text: Str) -> List<Text> {
  var reader = csv.reader_with_blank_lines(text, ',')
  _ = reader.next() catch _ { return [] }
  reader.row
}
