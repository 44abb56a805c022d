// What the auditor asks about. With nothing set, that's the full report.
import ./records { Record, has_record }
import ./spans { Span, all_time }

// `window` is the period that's asked about. The names are in the order given, and an empty set
// stands for every name. `rivals` has each conflict under the first of its roles, in order of name.
pub data Question {
  window: Span = all_time,
  people: Set<Text> = Set(),
  roles: Set<Text> = Set(),
  rivals: Map<Text, Set<Text>> = Map(),
}

pub type UnknownName = person(Text) | role(Text)

// No written time is an open end, so this is false if any option was given.
pub fn Question.is_full_report(self) -> Bool {
  @window == all_time and @people.is_empty() and @roles.is_empty()
}

pub fn Question.has_person(self, person: Str) -> Bool { @people.is_empty() or @people.has(person) }

pub fn Question.has_role(self, role: Str) -> Bool { @roles.is_empty() or @roles.has(role) }

pub fn Question.add_conflict(edit self, one: Text, other: Text) {
  require one != other

  @roles.add(one)
  @roles.add(other)
  (first, second) = if one < other { (one, other) } else { (other, one) }
  @rivals.get_or_insert(first, Set()).add(second)
}

// Returns the conflicts that have both of their roles in the set, in order.
pub fn Question.pairs_among(self, roles: Set<Text>) -> List<(Text, Text)> {
  var pairs = List<(Text, Text)>()
  for first in roles {
    rivals = @rivals.get(first) else continue
    for second in shared_names(rivals, roles) { pairs.push((first, second)) }
  }

  pairs.sorted()
}

// This goes through the smaller set, since either may have thousands of names.
fn shared_names(one: Set<Text>, other: Set<Text>) -> Set<Text> {
  if one.size <= other.size {
    one.filter(name => other.has(name))
  } else {
    other.filter(name => one.has(name))
  }
}

// Returns the first person who has no record, or else the first role that no rule names.
pub fn Question.find_unknown_name(self, records: [Record]) -> UnknownName? {
  claim (result is none) == @has_known_names(records)

  var unseen_people = copy @people, unseen_roles = copy @roles
  for record in records {
    if record.subject is :person(name) { unseen_people.swap_remove(name) }
    if record.kind != :member { unseen_roles.swap_remove(record.target) }
  }

  for person in @people {
    if unseen_people.has(person) { return :person(person) }
  }

  for role in @roles {
    if unseen_roles.has(role) { return :role(role) }
  }

  none
}

pub spec fn Question.has_known_names(self, records: [Record]) -> Bool {
  (every person in @people { has_record(records, :person(person)) })
    and every role in @roles { has_rule(records, role) }
}

spec fn has_rule(records: [Record], role: Str) -> Bool {
  any record in records { record.kind is :grant | :deny and record.target == role }
}
