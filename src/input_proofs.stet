part of input

// Says that the text's table is the rows that are done, and then those that the reader has left.
spec fn Rows.is_in_step(self) -> Bool {
  table = table_in(@text)
  @reader.separator_byte() == ','
    and not @reader.is_exact()
    and @done.size <= table.size
    and have_cells(@done, table[..@done.size])
    and table[@done.size..] == csv.table_of(@reader.remaining(), ',')
}

// Says that `first` is the first row that isn't blank, and that each later one has given a record.
spec fn are_records_below(
  records: [Record],
  file: Str,
  header: Header,
  first: Row,
  rows: [Row],
) -> Bool {
  filled(rows).size > 0
    and filled(rows)[0] == first
    and are_records_of(records, file, header.headings, filled(rows)[1..])
}
