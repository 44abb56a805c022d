// What a file says, by the layout in README.md. Only claims use this.
import csv
import unicode
import ./instants
import ./records { Record }
import ./spans { Instant, open_end, open_start }

pub data Row { cells: List<Text> }

// All of a file's rows, and the names of its columns.
pub spec data Sheet { headings: Row, rows: List<Row> }

// Says that these are the records in a file's text, once its remarks are taken out.
pub spec fn are_records_in(records: [Record], file: Str, text: Str) -> Bool {
  any plain: Text {
    lacks_only_remarks(plain, text) and are_records_in_csv(records, file, plain)
  }
}

spec data Lines { items: List<List<u8>> }

// Says that `plain` has the text's lines, each in its place, but some that could be remarks are
// empty. None of those could be a record.
pub spec fn lacks_only_remarks(plain: [u8], text: [u8]) -> Bool {
  lines = text.parts('\n')
  any kept: Lines {
    plain == kept.items.join("\n") and kept.items.size == lines.size and are_kept(kept.items, lines)
  }
}

// `kept` is what's left of the first few lines.
pub spec fn are_kept(kept: [List<u8>], lines: [List<u8>]) -> Bool {
  kept.size <= lines.size and every at, left in kept {
    left == lines[at]
      or (left.size == 0
        and could_be_remark(lines[at], kept[..at])
        and not could_be_damaged_record(csv.without_bom(lines[at], at == 0))
        and not starts_with_record(text_from(lines, at)))
  }
}

// After an odd number of quotes, a line is inside a quoted cell. Those in remarks don't count.
spec fn could_be_remark(line: [u8], kept_above: [List<u8>]) -> Bool {
  csv.without_bom(line, kept_above.size == 0).starts_with("#") and quotes_in(kept_above) % 2 == 0
}

// A record has six cells or more, and text in four of them. So if one cell is missing or wrong, its
// line still has four commas, and some text after one.
pub spec fn could_be_damaged_record(line: [u8]) -> Bool {
  line.count_occurrences(",") >= 4 and any comma in 0..line.size {
    line[comma] == ',' and any at in comma..line.size { line[at] != ',' and line[at] != '\r' }
  }
}

// Says that the first row, however many lines it takes, is a valid record under some header.
pub spec fn starts_with_record(text: [u8]) -> Bool {
  any headings: Row, row: Row, record: Record {
    csv.is_next_row(row.cells, text, ',', true) and says(headings.cells, row.cells, record)
  }
}

pub spec fn text_from(lines: [List<u8>], at: Int) -> List<u8> {
  if 0 <= at <= lines.size { csv.without_bom(lines[at..].join("\n"), at == 0) } else { [] }
}

pub spec fn quotes_in(lines: [List<u8>]) -> Int { lines.sum(line => line.count_occurrences("\"")) }

// Says that these are the records in plain CSV, with none left out, added or changed.
pub spec fn are_records_in_csv(records: [Record], file: Str, text: Str) -> Bool {
  any sheet: Sheet { sheet.gives(records, file, text) }
}

// The first row that isn't blank is the header, and each of the others is a record.
pub spec fn Sheet.gives(self, records: [Record], file: Str, text: Str) -> Bool {
  header = filled(@rows).first() else return false
  have_cells(@rows, table_in(text))
    and are_headings_of(@headings.cells, header.cells)
    and are_records_of(records, file, @headings.cells, filled(@rows)[1..])
}

pub spec fn table_in(text: Str) -> List<List<List<u8>>> {
  csv.table_of(csv.without_bom(text, true), ',')
}

pub spec fn have_cells(rows: [Row], table: [List<List<u8>>]) -> Bool {
  csv.has_same_cells(rows.map(row => row.cells), table)
}

pub spec fn are_headings_of(headings: [Text], header: [Text]) -> Bool {
  headings.size == header.size and every at, cell in header { headings[at] == heading_in(cell) }
}

pub spec fn heading_in(cell: Str) -> Text { unicode.trim(cell).lower_ascii() }

pub spec fn filled(rows: [Row]) -> [Row] {
  last = rows.last() else return []
  earlier = filled(rows[..rows.size - 1])
  if every cell in last.cells { cell.is_blank() } { earlier } else { earlier + [last] }
}

// Says that there's one record for each row, in the same order.
pub spec fn are_records_of(records: [Record], file: Str, headings: [Text], rows: [Row]) -> Bool {
  records.size == rows.size and every at, record in records {
    says(headings, rows[at].cells, record) and record.origin.file == file
  }
}

pub spec fn says(headings: [Text], row: [Text], record: Record) -> Bool {
  kind = cell(headings, row, "kind") else return false
  subject_type = cell(headings, row, "subject_type") else return false
  subject = cell(headings, row, "subject") else return false
  target = cell(headings, row, "target") else return false
  from = cell(headings, row, "from") else return false
  until = cell(headings, row, "until") else return false
  kind.lower_ascii() == record.kind.name
    and match record.subject {
      :person(name) => subject_type.lower_ascii() == "person" and is_name(subject, name)
      :group(name) => subject_type.lower_ascii() == "group" and is_name(subject, name)
    }
    and is_name(target, record.target)
    and is_time(from, record.span.start, open_start)
    and is_time(until, record.span.end, open_end)
}

spec fn cell(headings: [Text], row: [Text], heading: Str) -> Str? {
  at = try headings.find_where(one => one == heading)
  unicode.trim(try row.get(at))
}

spec fn is_name(written: Str, name: Str) -> Bool {
  written.size > 0
    and name == unicode.nfc_spec(written)
    and every char in written.chars { not char.is_unsafe_to_print() }
}

spec fn is_time(written: Str, instant: Instant, if_blank: Instant) -> Bool {
  if written.is_empty() { instant == if_blank } else { instants.parse(written) == instant }
}
