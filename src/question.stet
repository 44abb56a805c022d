// What the auditor asks about. With nothing set, that's the full report.
import ./records { Record, has_record }
import ./spans { Span, all_time }

// `window` is the period that's asked about. The names are in the order given, and an empty set of
// people or roles stands for all of them.
pub data Question {
  window: Span = all_time,
  people: Set<Text> = Set(),
  topic: Topic = :intervals(Set()),
}

// Which report is meant: the usual intervals of some roles, or the conflicts between pairs of them.
pub type Topic = intervals(roles: Set<Text>) | conflicts(Pairs)

// `roles` has both roles of every pair, in the order given. `rivals` has each pair under the first
// of its roles, in order of name.
pub type Pairs { roles: Set<Text> = Set(), rivals: Map<Text, Set<Text>> = Map() }

pub type UnknownName = person(Text) | role(Text)

// No written time is an open end, so this is false if any option was given.
pub fn Question.is_full_report(self) -> Bool {
  @window == all_time and @people.is_empty() and @topic is :intervals(roles) and roles.is_empty()
}

pub fn Question.has_person(self, person: Str) -> Bool { @people.is_empty() or @people.has(person) }

pub fn Question.has_role(self, role: Str) -> Bool {
  @topic is :intervals(roles) and (roles.is_empty() or roles.has(role))
}

pub spec fn Question.has_conflict(self, first: Text, second: Text) -> Bool {
  @topic is :conflicts(pairs) and pairs.has(first, second)
}

// Returns the roles that the options name, for either report.
fn Question.named_roles(self) -> read Set<Text> {
  match @topic {
    :intervals(roles) => roles
    :conflicts(pairs) => pairs.roles
  }
}

pub fn Pairs.new() -> Pairs { Pairs {} }

pub spec fn Pairs.has(self, first: Text, second: Text) -> Bool {
  @rivals.get(first) is some(rivals) and rivals.has(second)
}

pub fn Pairs.add(edit self, one: Text, other: Text) {
  require one != other
  claim every a: Text, b: Text {
    @has(a, b)
      == ((old self).has(a, b) or (a < b and ((a, b) == (one, other) or (a, b) == (other, one))))
  }

  @roles.add(one)
  @roles.add(other)
  (first, second) = if one < other { (one, other) } else { (other, one) }
  @rivals.get_or_insert(first, Set()).add(second)
}

// Returns the conflicts that have both of their roles in the set, in order.
pub fn Question.pairs_among(self, roles: Set<Text>) -> List<(Text, Text)> {
  claim every first: Text, second: Text {
    result.has((first, second))
      == (@has_conflict(first, second) and roles.has(first) and roles.has(second))
  }

  claim every i in 0..result.size {
    every j in i + 1..result.size { result[i] < result[j] }
  }

  :conflicts(asked) = @topic else return []
  var pairs = Set<(Text, Text)>()
  for first in roles {
    invariant every a: Text, b: Text {
      pairs.has((a, b))
        == (@has_conflict(a, b) and roles.has(a) and roles.has(b) and not _rest.has(a))
    }

    rivals = asked.rivals.get(first) else continue
    seconds = shared_names(rivals, roles)
    spec earlier = pairs
    for second in seconds {
      invariant every a: Text, b: Text {
        pairs.has((a, b))
          == (earlier.has((a, b)) or (a == first and seconds.has(b) and not _rest.has(b)))
      }

      pairs.add((first, second))
    }
  }

  pairs.keys().sorted()
}

// This goes through the smaller set, since either may have thousands of names.
fn shared_names(one: Set<Text>, other: Set<Text>) -> Set<Text> {
  claim every name: Text { result.has(name) == (one.has(name) and other.has(name)) }

  if one.size <= other.size {
    one.filter(name => other.has(name))
  } else {
    other.filter(name => one.has(name))
  }
}

// Returns the first person who has no record, or else the first role that no rule names.
pub fn Question.find_unknown_name(self, records: [Record]) -> UnknownName? {
  claim (result is none) == @has_known_names(records)

  roles = @named_roles()
  var unseen_people = copy @people, unseen_roles = copy roles
  for done, record in records {
    invariant every person in @people {
      unseen_people.has(person) != has_record(records[..done], :person(person))
    }

    invariant every role in roles { unseen_roles.has(role) != has_rule(records[..done], role) }

    if record.subject is :person(name) { unseen_people.swap_remove(name) }
    if record.kind != :member { unseen_roles.swap_remove(record.target) }
  }

  for person in @people {
    if unseen_people.has(person) { return :person(person) }
  }

  for role in roles {
    if unseen_roles.has(role) { return :role(role) }
  }

  none
}

pub spec fn Question.has_known_names(self, records: [Record]) -> Bool {
  roles = match @topic {
    :intervals(named) => named
    :conflicts(pairs) => pairs.roles
  }

  (every person in @people { has_record(records, :person(person)) })
    and every role in roles { has_rule(records, role) }
}

spec fn has_rule(records: [Record], role: Str) -> Bool {
  any record in records { record.kind is :grant | :deny and record.target == role }
}
