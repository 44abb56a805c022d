// Reads records from CSV. README.md describes the layout.
import csv
import ./layout {
  Row, Sheet, are_headings_of, are_records_in, are_records_in_csv, are_records_of, filled,
  have_cells, heading_in, says, table_in,
}
import ./quotes { hides_record, rows_as_typed }
import ./records { Origin, Record, Subject }
import ./remarks { has_too_many_commas, without_remarks }
import ./spans { Instant, Span, open_end, open_start }
import ./values { kind_in, name_in, subject_type_in, text_in, time_forms, time_in, word_in }

part input_proofs

// Other columns are ignored. None of these is optional, or a misspelled heading would quietly make
// every record open-ended.
type Column = kind | subject_type | subject | target | from | until

// The name of each column. `typed_headings` is only for the search for stray quotes, which takes
// the header's ditto marks as plain text.
data Header { headings: List<Text>, typed_headings: List<Text> }

// A row, and the heading above each of its cells.
data Cells { headings: [Text], row: [Text] }

pub type Problem =
  | bad_csv(csv.ErrorKind)
  | stray_quote
  | missing_column(Text)
  | bad_kind
  | bad_subject_type
  | bad_name(column: Text)
  | bad_time(column: Text)
  | empty_span

// A line with `has_too_many_commas` starts with #, so its writer may have meant it as a remark.
pub data BadLine { line: Int, problem: Problem, has_too_many_commas: Bool = false }

pub fn BadLine.message(self) -> Text {
  hint = if @has_too_many_commas { " (a remark may have three commas at most)" } else { "" }
  @problem.message() + hint
}

pub fn Problem.message(self) -> Text {
  match self {
    :bad_csv(kind) => "{kind.message()}"
    :stray_quote =>
      "a cell runs over several lines and seems to swallow a record, so look for a stray quote"
    :missing_column(column) => "the header has no '{column}' column"
    :bad_kind => "'kind' must be member, grant or deny"
    :bad_subject_type => "'subject_type' must be person or group"
    :bad_name(column) => "'{column}' must be a name, on one line and without control characters"
    :bad_time(column) => "'{column}' must be blank, {time_forms}"
    :empty_span => "'until' must be later than 'from', since a span excludes its end"
  }
}

// Returns all of a file's records, or fails with the first `BadLine`.
pub fn parse_records(file: Str, text: Str) -> List<Record> {
  claim if succeeds { are_records_in(result, file, text) }

  parse_rows(file, without_remarks(text)) catch bad {
    fail BadLine { ..bad, has_too_many_commas: has_too_many_commas(text, bad.line) }
  }
}

fn parse_rows(file: Str, text: Str) -> List<Record> {
  claim if succeeds { are_records_in_csv(result, file, text) }

  // A `named_reader` would take a blank row for the header, and refuse other columns that repeat.
  var rows = Rows { reader: csv.reader(text, ','), text: proof_only(text) }
  header = read_header(edit rows)
  records = read_body(edit rows, header, file)
  prove Sheet { headings: Row { cells: header.headings }, rows: rows.done }.gives(
    records, file, text,
  )
  records
}

// The header is the first row that isn't blank.
fn read_header(edit rows: Rows) -> Header {
  proved require rows.is_in_step() and rows.done.size == 0
  claim if succeeds { rows.is_in_step() and rows.text == old rows.text }
  claim if succeeds {
    filled(rows.done) is [first] and are_headings_of(result.headings, first.cells)
  }

  while rows.next() {
    invariant rows.is_in_step() and rows.text == old rows.text and filled(rows.done).size == 0

    if is_blank(rows.reader.row) { continue }
    return parse_header(rows.reader.row) catch problem { fail rows.bad_line(problem) }
  }

  fail rows.bad_line(:missing_column("kind"))
}

// Each row below the header gives a record, unless it's blank.
fn read_body(edit rows: Rows, header: Header, file: Str) -> List<Record> {
  proved require rows.is_in_step() and filled(rows.done).size == 1
  claim if succeeds { have_cells(rows.done, table_in(old rows.text)) }
  claim if succeeds {
    are_records_below(result, file, header, filled(old rows.done)[0], rows.done)
  }

  var records = List<Record>()
  while rows.next() {
    invariant are_records_below(records, file, header, filled(old rows.done)[0], rows.done)

    origin = Origin { file, line: rows.reader.line }
    found = parse_row(rows.reader.row, header, origin) catch problem { fail rows.bad_line(problem) }
    if take found is some(record) { records.push(record) }
  }

  records
}

// A reader of CSV. Only the proof has its text, and the rows that are done.
type Rows { reader: csv.Reader, text: ProofOnly<Text>, done: ProofOnly<List<Row>> = proof_only([]) }

// Moves on to the next row, or returns false if there is none.
fn Rows.next(edit self) -> Bool {
  proved require @is_in_step()
  claim if succeeds { @is_in_step() and @text == old @text }
  claim if succeeds and result { @done == old @done + [Row { cells: @reader.row }] }
  claim if succeeds and not result { @done == old @done and have_cells(@done, table_in(@text)) }

  has_row = @reader.next() catch e { fail @bad_line(:bad_csv(e.kind)) }
  if has_row { @done = proof_only(@done + [Row { cells: @reader.row }]) }
  has_row
}

// Blames the line where the current row begins, though broken CSV may be on a later one.
fn Rows.bad_line(self, take problem: Problem) -> BadLine { BadLine { line: @reader.line, problem } }

// This is how a spreadsheet writes an empty row.
fn is_blank(row: [Text]) -> Bool { row.all(cell => cell.is_blank()) }

fn parse_header(row: [Text]) -> Header {
  claim if succeeds { are_headings_of(result.headings, row) }

  typed_headings = headings_as_typed(row)
  if hides_record(row, typed_headings, own_records: 0) { fail Problem.stray_quote }
  Header { headings: parse_headings(row), typed_headings }
}

// Returns the name of each column.
fn parse_headings(header: [Text]) -> List<Text> {
  claim if succeeds { are_headings_of(result, header) }

  // A header is accepted exactly when it has each of the six columns once, whatever else it has.
  claim succeeds == every column: Column {
    header.map(cell => heading_in(cell)).count(heading => heading == column.name) == 1
  }

  headings = header.map(cell => word_in(cell))
  for column in Column.all {
    times = headings.count(heading => heading == column.name)
    if times == 0 { fail Problem.missing_column(column.name) }
    if times > 1 { fail Problem.bad_csv(:duplicate_column) }
  }

  headings
}

// Returns the name of each column if the header's ditto marks are taken as plain text, or no names
// if that doesn't give a header.
fn headings_as_typed(header: [Text]) -> List<Text> {
  rows = rows_as_typed(header)
  first = rows.first_where(row => not is_blank(row)) else return []
  parse_headings(first) catch _ { [] }
}

// Returns none for a blank row.
fn parse_row(row: [Text], header: Header, take origin: Origin) -> Record? {
  if hides_record(row, header.typed_headings, own_records: 1) { fail Problem.stray_quote }
  if row.size != header.headings.size { fail Problem.bad_csv(:wrong_cell_count) }
  if is_blank(row) { return none }
  parse_record(Cells { headings: header.headings, row }, origin)
}

fn parse_record(cells: Cells, take origin: Origin) -> Record {
  claim if succeeds {
    says(cells.headings, cells.row, result) and result.origin == old origin
  }

  // A row is only refused if it says no record at all.
  claim if fails {
    every record: Record { not says(cells.headings, cells.row, record) }
  }

  kind = kind_in(cells.get(:kind)) else fail Problem.bad_kind
  subject_type = subject_type_in(cells.get(:subject_type)) else fail Problem.bad_subject_type
  subject: Subject = match subject_type {
    :person => :person(parse_name(cells, :subject))
    :group => :group(parse_name(cells, :subject))
  }

  target = parse_name(cells, :target)
  start = parse_time(cells, :from, if_blank: open_start)
  end = parse_time(cells, :until, if_blank: open_end)
  if start >= end { fail Problem.empty_span }

  Record { kind, subject, target, span: Span { start, end }, origin }
}

// A name with a line break or an escape in it could forge lines of the report.
fn parse_name(cells: Cells, column: Column) -> Text {
  cell = cells.get(column)
  text = text_in(cell)
  if text.is_empty() or text.chars.any(char => char.is_unsafe_to_print()) {
    fail Problem.bad_name(column.name)
  }

  name_in(cell)
}

fn parse_time(cells: Cells, column: Column, if_blank: Instant) -> Instant {
  cell = cells.get(column)
  if text_in(cell).is_empty() { return if_blank }
  time_in(cell) else fail Problem.bad_time(column.name)
}

fn Cells.get(self, column: Column) -> Str {
  at = @headings.find_where(heading => heading == column.name)
    else panic("the header was checked for every column")
  @row[at]
}
