// Takes the remarks out of a file, before it's read as CSV. A row can start with # too, as with a
// ticket number or a spreadsheet's #N/A. That isn't free text, and could be a denial.
import csv
import ./layout {
  are_headings_of, are_kept, could_be_damaged_record, lacks_only_remarks, quotes_in, says,
  starts_with_record, text_from,
}
import ./records { Record }
import ./values { is_kind, is_subject_type, word_in }

const byte_order_mark = "\u{feff}"

// What it takes to tell a record from free text.
data Header { width: Size, kind_at: Size, subject_type_at: Size, may_start_with_hash: Bool }

// Leaves an empty line in place of each remark, so that every row stays on its line.
pub fn without_remarks(text: Str) -> Text {
  claim lacks_only_remarks(result, text)

  var kept = List<Str>(), rest: Str = text.trim_prefix(byte_order_mark)
  var header: Header? = none, is_in_quotes = false
  lines = text.split('\n').list()
  for at, line in lines {
    invariant kept.size == at and are_kept(kept, lines)
    invariant is_in_quotes == (quotes_in(kept) % 2 == 1)
    invariant if at < lines.size { rest == text_from(lines, at) }

    written = if at == 0 { line.trim_prefix(byte_order_mark) } else { line }
    if not is_in_quotes and is_remark(written, rest, header) {
      kept.push("")
    } else {
      kept.push(line)
      if not is_in_quotes and header is none { header = header_of(first_row(rest)) }
      if line.count("\"") % 2 == 1 { is_in_quotes = not is_in_quotes }
    }

    proof next_line_follows(lines, at)
    rest = rest.cut('\n').1 else ""
  }

  kept.join("\n")
}

proof fn next_line_follows(lines: [List<u8>], at: Size) {
  require at < lines.size, not lines[at].has('\n')
  claim if at + 1 < lines.size { text_from(lines, at).cut('\n').1 == text_from(lines, at + 1) }

  if at + 1 < lines.size {
    first = csv.without_bom(lines[at], at == 0)
    prove lines[at..].join("\n") == lines[at] + "\n" + text_from(lines, at + 1)
    prove text_from(lines, at) == first + "\n" + text_from(lines, at + 1)
  }
}

// `rest` is the file from the start of this line, since a row may run over several.
fn is_remark(line: Str, rest: Str, header_above: Header?) -> Bool {
  claim if result { line.starts_with("#") }
  claim if result { not could_be_damaged_record(line) }
  claim if result { not starts_with_record(rest) }

  if not line.starts_with("#") or has_commas_of_row(line) { return false }

  // A record of several lines may have few commas on its first.
  row = first_row(rest)
  if could_be_record(row) { return false }
  header = header_above else return true

  // An editor may show a lone CR as a line break.
  parts = line.split('\r').list()
  if parts[1..].any(part => header.fits(cells_ignoring_quotes(part))) { return false }
  if not header.may_start_with_hash { return true }

  // A stray quote stops CSV from reading a record, and then a line may be just a part of one.
  typed = cells_ignoring_quotes(line)
  not (header.fits(row) or header.fits(typed) or (row.is_empty() and header.fits_part(typed)))
}

// Says that the line with this number would be a row for its commas alone, though it starts with #.
pub fn has_too_many_commas(text: Str, line_number: Int) -> Bool {
  line = text.trim_prefix(byte_order_mark).split('\n').get(line_number - 1) else return false
  line.starts_with("#") and has_commas_of_row(line)
}

// A record that lacks a cell still has four commas. But a spreadsheet pads a remark with them too.
fn has_commas_of_row(line: Str) -> Bool {
  line.count(",") >= 4 and line.trim_suffix("\r").trim_end_chars(",").has(',')
}

// This needs no header, since sorting a file can put its records above that.
fn could_be_record(cells: [Text]) -> Bool {
  cells.size >= 6 and cells.any(cell => is_kind(cell)) and cells.any(cell => is_subject_type(cell))
}

// Says that the cells look like a record. One with a mistake has to count, so that it's reported.
fn Header.fits(self, cells: [Text]) -> Bool {
  has_kind = @cells_near(cells, @kind_at).any(cell => is_kind(cell))
  has_type = @cells_near(cells, @subject_type_at).any(cell => is_subject_type(cell))
  if cells.size == @width { has_kind or has_type } else { has_kind and has_type }
}

// A valid record always looks like one, however it's spelled and whatever the columns' order.
pub proof fn valid_records_fit(header: [Text], headings: [Text], row: [Text], record: Record) {
  require are_headings_of(headings, header), says(headings, row, record)
  claim header_of(header) is some(found) and found.fits(row)
}

// Says that the cells have a kind and a subject type, as far apart as their columns are.
fn Header.fits_part(self, cells: [Text]) -> Bool {
  for at, cell in cells {
    other = cells.get(at - @kind_at + @subject_type_at) else continue
    if is_kind(cell) and is_subject_type(other) { return true }
  }

  false
}

// Returns the cells that may be meant for a column, since each stray comma pushes them to the
// right.
fn Header.cells_near(self, cells: [Text], column: Size) -> [Text] {
  if column >= cells.size { return [] }
  cells[column..].first_items(1 + max(cells.size - @width, 0))
}

fn header_of(row: [Text]) -> Header? {
  headings = row.map(cell => word_in(cell))
  Header {
    width: headings.size,
    kind_at: try headings.find("kind"),
    subject_type_at: try headings.find("subject_type"),
    may_start_with_hash: headings[0] is not "kind" | "subject_type" | "from" | "until",
  }
}

// Returns no cells if the row isn't valid CSV.
fn first_row(text: Str) -> List<Text> {
  var reader = csv.reader_with_blank_lines(text, ',')
  _ = reader.next() catch _ { return [] }
  reader.row
}

fn cells_ignoring_quotes(line: Str) -> List<Text> {
  line.split(',').map(cell => cell.replace("\"", ""))
}
