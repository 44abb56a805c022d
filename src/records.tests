import ./helpers { directory_of, row }

test "a search of several batches finds each record that overlaps, and no other" {
  var rows = List.filled_by(3 * batch_size, at => row(:grant, :group("a"), "pay", at, at + 2))
  rows.push(row(:grant, :group("a"), "pay", 5, 300))
  rows.push(row(:deny, :group("a"), "pay", 0, 400))
  rows.push(row(:grant, :person("a"), "pay", 0, 400))
  directory = directory_of(rows)

  for start in -5..400 {
    found = directory.find(:grant, :group("a"), Span { start, end: start + 3 })
    expect found.map(id => directory.records[id]) == directory.records.filter(record => {
      record.kind == :grant
        and record.subject == :group("a")
        and start < record.span.end
        and record.span.start < start + 3
    })
  }
}

type Start = Int where 0 <= it < 16
type Length = Int where 1 <= it <= 16

test "records are found in order of start, whatever their kinds and ends" (
  drawn: List<(Kind, Start, Length)>,
  from: Start,
  width: Length,
) {
  rows = drawn.map(((kind, start, length)) => row(kind, :group("a"), "pay", start, start + length))

  // With the copies, there are several batches of a kind.
  directory = directory_of(List.filled(each(1, batch_size / 3), rows).flatten())
  for kind in Kind.all {
    found = directory.find(kind, :group("a"), Span { start: from, end: from + width })
    expect found.map(id => directory.records[id]) == directory.records.filter(record => {
      record.kind == kind and from < record.span.end and record.span.start < from + width
    })
  }
}

test "each person is listed once and in order, and no group or role is" {
  expect directory_of([
    row(:deny, :person("bo"), "pay", 0, 9),
    row(:member, :person("ann"), "staff", 1, 9),
    row(:grant, :group("staff"), "pay", 2, 9),
    row(:grant, :group("ann"), "pay", 3, 9),
    row(:grant, :person("bo"), "pay", 4, 9),
  ]).people() == ["ann", "bo"]
  expect directory_of([]).people().is_empty()
}
