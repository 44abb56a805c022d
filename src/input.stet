// Reads records from CSV. README.md describes the layout.
import csv
import ./layout {
  Row, Sheet, are_headings_of, are_records_in, are_records_in_csv, are_records_of, filled,
  have_cells, heading_in, says, table_in,
}
import ./quotes { count_joined_records, rows_as_typed, swallows_record }
import ./records { Origin, Record, Subject }
import ./remarks { has_too_many_commas, without_remarks }
import ./spans { Instant, Span, open_end, open_start }
import ./values { kind_in, name_in, subject_type_in, text_in, time_forms, time_in, word_in }

// Other columns are ignored. None of these is optional, or a misspelled heading would quietly make
// every record open-ended.
type Column = kind | subject_type | subject | target | from | until

// A row, and the heading above each of its cells.
data Cells { headings: [Text], row: [Text] }

pub type Problem =
  | bad_csv(csv.ErrorKind)
  | stray_quote
  | missing_column(Text)
  | bad_kind
  | bad_subject_type
  | bad_name(column: Text)
  | bad_time(column: Text)
  | empty_span

pub data BadLine { line: Int, problem: Problem }

// `text` is the file that has the line.
pub fn BadLine.message(self, text: Str) -> Text {
  if not has_too_many_commas(text, @line) { return @problem.message() }
  "{@problem.message()} (a remark may have three commas at most)"
}

pub fn Problem.message(self) -> Text {
  match self {
    :bad_csv(kind) => "{kind.message()}"
    :stray_quote =>
      "a cell runs over several lines and seems to swallow a record, so look for a stray quote"
    :missing_column(column) => "the header has no '{column}' column"
    :bad_kind => "'kind' must be member, grant or deny"
    :bad_subject_type => "'subject_type' must be person or group"
    :bad_name(column) => "'{column}' must be a name, on one line and without control characters"
    :bad_time(column) => "'{column}' must be blank, {time_forms}"
    :empty_span => "'until' must be later than 'from', since a span excludes its end"
  }
}

// Returns all of a file's records, or fails with the first `BadLine`.
pub fn parse_records(file: Str, text: Str) -> List<Record> {
  claim if succeeds { are_records_in(result, file, text) }

  parse_rows(file, without_remarks(text))
}

fn parse_rows(file: Str, text: Str) -> List<Record> {
  claim if succeeds { are_records_in_csv(result, file, text) }

  // A `named_reader` would take a blank row for the header, and refuse other columns that repeat.
  var reader = csv.reader(text, ',')

  // The proof keeps the rows that have been read so far, and sets them beside the whole table.
  spec whole = table_in(text)
  spec var rows: List<Row> = []
  loop {
    invariant is_reading(reader, rows, whole) and filled(rows).size == 0

    if not next_row(edit reader) {
      fail BadLine { line: reader.line, problem: :missing_column("kind") }
    }

    spec rows = rows + [Row { cells: reader.row }]
    if not is_blank(reader.row) { break }
  }

  spec header = Row { cells: reader.row }
  typed_headings = headings_as_typed(reader.row)
  if swallows_record(reader.row) or count_joined_records(reader.row, typed_headings) > 0 {
    fail BadLine { line: reader.line, problem: :stray_quote }
  }

  headings = parse_header(reader.row) catch problem { fail BadLine { line: reader.line, problem } }

  var records = List<Record>()
  while next_row(edit reader) {
    invariant is_reading(reader, rows, whole)

    // The first row that isn't blank is the header, and each later one has given a record.
    invariant filled(rows).size > 0 and filled(rows)[0] == header
    invariant are_records_of(records, file, headings, filled(rows)[1..])

    spec rows = rows + [Row { cells: reader.row }]
    if swallows_record(reader.row) or count_joined_records(reader.row, typed_headings) > 1 {
      fail BadLine { line: reader.line, problem: :stray_quote }
    }

    if reader.row.size != headings.size {
      fail BadLine { line: reader.line, problem: :bad_csv(:wrong_cell_count) }
    }

    if is_blank(reader.row) { continue }
    origin = Origin { file, line: reader.line }
    record = parse_record(Cells { headings, row: reader.row }, origin) catch problem {
      fail BadLine { line: reader.line, problem }
    }

    records.push(record)
  }

  prove Sheet { headings: Row { cells: headings }, rows }.gives(records, file, text)
  records
}

// Blames broken CSV on the line where its row begins, though the fault may be on a later one.
fn next_row(edit reader: csv.Reader) -> Bool {
  reader.next() catch e {
    fail BadLine { line: reader.line, problem: :bad_csv(e.kind) }
  }
}

// Says that the table is these rows, and then the ones that the reader has yet to read.
spec fn is_reading(reader: csv.Reader, rows: [Row], table: [List<List<u8>>]) -> Bool {
  reader.separator_byte() == ','
    and not reader.is_exact()
    and rows.size <= table.size
    and have_cells(rows, table[..rows.size])
    and table[rows.size..] == csv.table_of(reader.remaining(), ',')
}

// This is how a spreadsheet writes an empty row.
fn is_blank(row: [Text]) -> Bool { row.all(cell => cell.is_blank()) }

// Returns the name of each column.
fn parse_header(header: [Text]) -> List<Text> {
  claim if succeeds { are_headings_of(result, header) }

  // A header is accepted exactly when it has each of the six columns once, whatever else it has.
  claim succeeds == every column: Column {
    header.map(cell => heading_in(cell)).count(heading => heading == column.name) == 1
  }

  headings = header.map(cell => word_in(cell))
  for column in Column.all {
    times = headings.count(heading => heading == column.name)
    if times == 0 { fail Problem.missing_column(column.name) }
    if times > 1 { fail Problem.bad_csv(:duplicate_column) }
  }

  headings
}

// Returns the name of each column if the header's ditto marks are taken as plain text, or no names
// if that doesn't give a header.
fn headings_as_typed(header: [Text]) -> List<Text> {
  rows = rows_as_typed(header)
  first = rows.first_where(row => not is_blank(row)) else return []
  parse_header(first) catch _ { [] }
}

fn parse_record(cells: Cells, origin: Origin) -> Record {
  claim if succeeds {
    says(cells.headings, cells.row, result) and result.origin == origin
  }

  // A row is only refused if it says no record at all.
  claim if fails {
    every record: Record { not says(cells.headings, cells.row, record) }
  }

  kind = kind_in(cells.get(:kind)) else fail Problem.bad_kind
  subject_type = subject_type_in(cells.get(:subject_type)) else fail Problem.bad_subject_type
  subject: Subject = match subject_type {
    :person => :person(parse_name(cells, :subject))
    :group => :group(parse_name(cells, :subject))
  }

  target = parse_name(cells, :target)
  start = parse_time(cells, :from, if_blank: open_start)
  end = parse_time(cells, :until, if_blank: open_end)
  if start >= end { fail Problem.empty_span }

  Record { kind, subject, target, span: Span { start, end }, origin }
}

// A name with a line break or an escape in it could forge lines of the report.
fn parse_name(cells: Cells, column: Column) -> Text {
  cell = cells.get(column)
  text = text_in(cell)
  if text.is_empty() or text.chars.any(char => char.is_unsafe_to_print()) {
    fail Problem.bad_name(column.name)
  }

  name_in(cell)
}

fn parse_time(cells: Cells, column: Column, if_blank: Instant) -> Instant {
  cell = cells.get(column)
  if text_in(cell).is_empty() { return if_blank }
  time_in(cell) else fail Problem.bad_time(column.name)
}

fn Cells.get(self, column: Column) -> Str {
  at = @headings.find_where(heading => heading == column.name)
    else panic("the header was checked for every column")
  @row[at]
}
