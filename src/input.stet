// Reads records from CSV. README.md describes the layout.
import csv
import unicode
import ./instants
import ./layout {
  Row, Sheet, are_headings_of, are_records_in, are_records_of, filled, says, table_in,
}
import ./records { Kind, Origin, Record, Subject }
import ./spans { Instant, Span, open_end, open_start }

// Other columns are ignored. None of these is optional, or a misspelled heading would quietly make
// every record open-ended.
type Column = kind | subject_type | subject | target | from | until

pub type Problem =
  | bad_csv(csv.ErrorKind)
  | missing_column(Text)
  | bad_kind
  | bad_subject_type
  | bad_name(column: Text)
  | bad_time(column: Text)
  | empty_span

pub data BadLine { line: Int, problem: Problem }

pub fn Problem.message(self) -> Text {
  match self {
    :bad_csv(kind) => "{kind.message()}"
    :missing_column(column) => "the header has no '{column}' column"
    :bad_kind => "'kind' must be member, grant or deny"
    :bad_subject_type => "'subject_type' must be person or group"
    :bad_name(column) => "'{column}' must be a name, on one line and without control characters"
    :bad_time(column) => "'{column}' must be blank, a date such as 2024-03-31, "
      + "or a time in whole seconds such as 2024-03-31T09:30:00Z"
    :empty_span => "'until' must be later than 'from', since a span excludes its end"
  }
}

// Returns all of a file's records, or fails with the first `BadLine`.
pub fn parse_records(file: Str, text: Str) -> List<Record> {
  claim if succeeds { are_records_in(result, file, text) }

  parse_rows(file, text) catch csv.ParseError(e) {
    fail BadLine { line: e.line, problem: :bad_csv(e.kind) }
  }
}

fn parse_rows(file: Str, text: Str) -> List<Record> {
  claim if succeeds { are_records_in(result, file, text) }

  var reader = csv.named_reader(text, ',')
  spec header = Row { cells: reader.names }
  spec whole = table_in(text)
  proof csv.table_splits_at_first_record(header.cells, csv.without_bom(text, true), ',')
  reader.rename_columns(name => unicode.trim(name).lower_ascii())
  if Column.all.first_where(column => not reader.names.has(column.name)) is some(missing) {
    fail BadLine { line: reader.line, problem: :missing_column(missing.name) }
  }

  // The proof keeps the rows that have been read so far, and sets them beside the whole table.
  spec headings = Row { cells: reader.names }
  spec var sheet = Sheet { header, headings, rows: [] }
  prove are_headings_of(headings.cells, header.cells)

  var records = List<Record>()
  while reader.next() {
    invariant sheet.header == header
      and sheet.headings == headings
      and reader.names == headings.cells
    invariant reader.separator_byte() == ',' and not reader.is_exact()
    invariant sheet.has_cells(whole[..sheet.rows.size + 1])
    invariant whole[sheet.rows.size + 1..] == csv.table_of(reader.remaining(), ',')
    invariant are_records_of(records, file, headings.cells, filled(sheet.rows))

    spec sheet = Sheet { ..sheet, rows: sheet.rows + [Row { cells: reader.row }] }
    if reader.row.all(cell => cell.is_blank()) { continue }  // A spreadsheet's empty row.
    record = parse_record(reader, file) catch problem {
      fail BadLine { line: reader.line, problem }
    }

    records.push(record)
  }

  records
}

fn parse_record(reader: csv.Reader, file: Str) -> Record {
  claim if succeeds {
    says(reader.names, reader.row, result) and result.origin.file == file
  }

  // A row is only refused if it says no record at all.
  claim if fails {
    every record: Record { not says(reader.names, reader.row, record) }
  }

  kind = Kind.from_name(cell(reader, :kind).lower_ascii()) else fail Problem.bad_kind
  subject: Subject = match cell(reader, :subject_type).lower_ascii() {
    "person" => :person(parse_name(reader, :subject))
    "group" => :group(parse_name(reader, :subject))
    else => fail Problem.bad_subject_type
  }

  target = parse_name(reader, :target)
  start = parse_time(reader, :from, if_blank: open_start)
  end = parse_time(reader, :until, if_blank: open_end)
  if start >= end { fail Problem.empty_span }

  origin = Origin { file, line: reader.line }
  Record { kind, subject, target, span: Span { start, end }, origin }
}

// A name with a line break or an escape in it could forge lines of the report.
fn parse_name(reader: csv.Reader, column: Column) -> Text {
  name = cell(reader, column)
  if name.is_empty() or name.chars.any(char => char.is_unsafe_to_print()) {
    fail Problem.bad_name(column.name)
  }

  unicode.nfc(name)
}

fn parse_time(reader: csv.Reader, column: Column, if_blank: Instant) -> Instant {
  text = cell(reader, column)
  if text.is_empty() { return if_blank }
  instants.parse(text) else fail Problem.bad_time(column.name)
}

fn cell(reader: csv.Reader, column: Column) -> Str {
  unicode.trim(reader.get(column.name) else panic("the header was checked for every column"))
}
