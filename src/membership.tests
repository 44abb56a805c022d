import ./helpers { Fact, directory_of, fact }

// Describes each of Ann's stays in a group, with the line numbers of its chain.
fn stays_of_ann(facts: [Fact]) -> List<Text> {
  directory = directory_of(facts)
  stays = find_stays(directory, "ann")
  var described = List<Text>()
  for at, stay in stays {
    :group(name) = stay.subject else continue
    lines = chain_to(stays, at).map(id => directory.records[id].origin.line)
    described.push("{name} {stay.span.start}..{stay.span.end} by {lines}")
  }

  described
}

test "a chain counts only while all of its links are in force" {
  expect stays_of_ann([
    fact(:member, :person("ann"), "a", 1, 6),
    fact(:member, :group("a"), "b", 4, 9),
    fact(:member, :group("b"), "c", 6, 9),
  ]) == ["a 1..6 by [1]", "b 4..6 by [1, 2]"]
}

test "a longer chain fills the time that a shorter one leaves" {
  expect stays_of_ann([
    fact(:member, :person("ann"), "a", 1, 9),
    fact(:member, :group("a"), "b", 1, 9),
    fact(:member, :person("ann"), "b", 4, 6),
  ]) == ["a 1..9 by [1]", "b 4..6 by [3]", "b 1..4 by [1, 2]", "b 6..9 by [1, 2]"]
}

test "a circle doesn't keep a membership going" {
  expect stays_of_ann([
    fact(:member, :person("ann"), "a", 3, 5),
    fact(:member, :group("a"), "a", 0, 9),
    fact(:member, :group("a"), "b", 0, 9),
    fact(:member, :group("b"), "a", 0, 9),
  ]) == ["a 3..5 by [1]", "b 3..5 by [1, 3]"]
}

test "a group or a role with a person's or a group's name gives no membership" {
  expect stays_of_ann([
    fact(:member, :group("ann"), "a", 0, 9),
    fact(:grant, :person("ann"), "a", 0, 9),
  ]).is_empty()
}

test "groups that all contain each other are each entered once" {
  var facts: List<Fact> = [fact(:member, :person("ann"), "0", 0, 9)]
  for inner in 0..40 {
    for outer in 0..40 {
      facts.push(fact(:member, :group("{inner}"), "{outer}", 0, 9))
    }
  }

  expect stays_of_ann(facts).size == 40
}
