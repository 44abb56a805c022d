import ./helpers { directory_of, fact }

test "a search of several batches finds each record that overlaps, and no other" {
  var facts = List.filled_by(3 * batch_size, at => fact(:grant, :group("a"), "pay", at, at + 2))
  facts.push(fact(:grant, :group("a"), "pay", 5, 300))
  facts.push(fact(:deny, :group("a"), "pay", 0, 400))
  facts.push(fact(:grant, :person("a"), "pay", 0, 400))
  directory = directory_of(facts)

  for start in -5..400 {
    found = directory.find(:grant, :group("a"), Span { start, end: start + 3 })
    expect found.map(id => directory.records[id]) == directory.records.filter(record => {
      record.kind == :grant
        and record.subject == :group("a")
        and start < record.span.end
        and record.span.start < start + 3
    })
  }
}

type Start = Int where 0 <= it < 16
type Length = Int where 1 <= it <= 16

test "records are found in order of start, whatever their kinds and ends" (
  drawn: List<(Kind, Start, Length)>,
  from: Start,
  width: Length,
) {
  facts =
    drawn.map(((kind, start, length)) => fact(kind, :group("a"), "pay", start, start + length))

  // With the copies, there are several batches of a kind.
  directory = directory_of(List.filled(each(1, batch_size / 3), facts).flatten())
  for kind in Kind.all {
    found = directory.find(kind, :group("a"), Span { start: from, end: from + width })
    expect found.map(id => directory.records[id]) == directory.records.filter(record => {
      record.kind == kind and from < record.span.end and record.span.start < from + width
    })
  }
}

test "each person is listed once and in order, and no group or role is" {
  expect directory_of([
    fact(:deny, :person("bo"), "pay", 0, 9),
    fact(:member, :person("ann"), "staff", 1, 9),
    fact(:grant, :group("staff"), "pay", 2, 9),
    fact(:grant, :group("ann"), "pay", 3, 9),
    fact(:grant, :person("bo"), "pay", 4, 9),
  ]).people() == ["ann", "bo"]
  expect directory_of([]).people().is_empty()
}
