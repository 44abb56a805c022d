// A slow, plain reading of the spec, and small generated worlds to compare the program with it in.
// It looks at one instant at a time, and uses none of the program's logic.
import ./helpers { Fact, fact }
import ./records { Kind, Subject }
import ./spans { open_end, open_start }

// People, groups and roles draw on the same few names, so that records often meet.
type Name = a | b | c | d
type Few = a | b
type Start = Int where 0 <= it < 8
type Length = Int where 1 <= it <= 6

type Statement =
  | person_joins(Few, Name)
  | group_joins(Name, Name)
  | person_rule(person: Few, role: Few, is_denial: Bool)
  | group_rule(group: Name, role: Few, is_denial: Bool)

pub data Draft {
  statement: Statement,
  start: Start,
  length: Length,
  has_start: Bool,
  has_end: Bool,
}

// Every generated start and end lies strictly inside this range.
pub const first_instant = -1
pub const last_instant = 14

// Here an instant of the model stands for a day, in the middle of a month.
pub fn day(instant: Int) -> Text { "2024-01-{instant + 11}" }

fn rule_kind(is_denial: Bool) -> Kind {
  if is_denial { :deny } else { :grant }
}

pub fn Draft.fact(self) -> Fact {
  start = if @has_start { @start } else { open_start }
  end = if @has_end { @start + @length } else { open_end }
  match @statement {
    :person_joins(who, group) => fact(:member, :person(who.name), group.name, start, end)
    :group_joins(who, group) => fact(:member, :group(who.name), group.name, start, end)
    :person_rule(who, role, denies) =>
      fact(rule_kind(denies), :person(who.name), role.name, start, end)
    :group_rule(who, role, denies) =>
      fact(rule_kind(denies), :group(who.name), role.name, start, end)
  }
}

// Returns whether a grant, or a denial, of the role reaches the person at this instant.
pub fn is_reached(facts: [Fact], person: Str, kind: Kind, role: Str, instant: Int) -> Bool {
  in_force = facts.filter(one => one.start <= instant < one.end)
  var subjects: List<Subject> = [:person(person)]
  for _ in in_force {
    for one in in_force {
      if one.kind == :member and subjects.has(one.subject) {
        subjects.push_unique(:group(one.target))
      }
    }
  }

  in_force.any(one => one.kind == kind and one.target == role and subjects.has(one.subject))
}

// Returns the fewest memberships that lead from the person to each subject, at this instant.
pub fn steps_to(facts: [Fact], person: Str, instant: Int) -> Map<Subject, Int> {
  links = facts.filter(one => one.kind == :member and one.start <= instant < one.end)
  var steps = Map<Subject, Int>()
  steps[:person(person)] = 0
  for _ in links {
    for link in links {
      by_link = (steps.get(link.subject) else continue) + 1
      edit fewest = steps.get_or_insert(:group(link.target), by_link)
      fewest = min(fewest, by_link)
    }
  }

  steps
}

fn verb_at(facts: [Fact], person: Str, role: Str, instant: Int) -> Text? {
  if not is_reached(facts, person, :grant, role, instant) { return none }
  if is_reached(facts, person, :deny, role, instant) { "was denied" } else { "held" }
}

fn headings_about(facts: [Fact], person: Str) -> List<Text> {
  var lines = List<Text>()
  for role in ["a", "b"] {
    var start = first_instant
    for last in first_instant..=last_instant {
      verb = verb_at(facts, person, role, last)
      if last < last_instant and verb == verb_at(facts, person, role, last + 1) { continue }
      when = match (start == first_instant, last == last_instant) {
        (true, true) => "at all times"
        (true, false) => "until {day(last + 1)}"
        (false, true) => "from {day(start)} onward"
        (false, false) => "from {day(start)} until {day(last + 1)}"
      }

      if verb is some(words) { lines.push("\"{person}\" {words} \"{role}\" {when}") }
      start = last + 1
    }
  }

  if lines.is_empty() and facts.any(fact => fact.subject == :person(person)) {
    lines.push("\"{person}\" was never granted a role")
  }

  lines
}

// Returns the full report's unindented lines.
pub fn report_headings(facts: [Fact]) -> List<Text> {
  headings_about(facts, "a") + headings_about(facts, "b")
}

// Returns the warnings about the membership at this position.
pub fn membership_warnings(facts: [Fact], at: Int) -> List<Text> {
  var warnings = List<Text>()
  if facts[at].kind != :member { return warnings }
  for named in [facts[at].subject, :group(facts[at].target)] {
    :group(group) = named else continue
    first = facts.find_where(one => {
      one.kind == :member and (one.subject == named or one.target == group)
    })

    has_members = facts.any(one => one.kind == :member and one.target == group)
    is_subject = facts.any(one => one.subject == named)
    if first != at or (has_members and is_subject) { continue }
    reason = if has_members { "has no rules and is in no group" } else { "has no members" }
    warnings.push("this membership has no effect, since group \"{group}\" {reason}")
  }

  warnings
}
