// Looks for misspelled names. A denial with one would quietly miss the people it was meant for.
import ./likeness { Likeness, folded, is_hard_to_see, key_of }
import ./records { Origin, Record, Subject }
import ./report { describe_origin, quoted }

type Sort = person | group | role
data Name { sort: Sort, text: Text }

pub fn find_warnings(records: [Record]) -> List<Text> {
  look_alikes(records) + idle_denials(records) + idle_memberships(records)
}

// Warns once for each name that looks like an earlier one, but isn't the same. The warning gives
// the first close look-alike, or else the first rough one.
fn look_alikes(records: [Record]) -> List<Text> {
  var warnings = List<Text>(), seen = Set<Name>()
  var first_with_key = Map<(Sort, Likeness, Text), Text>()
  for record in records {
    for name in [subject_name(record.subject), target_name(record)] {
      if seen.has(name) { continue }
      seen.add(name)
      folded_name = folded(name.text)
      var closest: Text? = none
      for likeness in Likeness.all {
        key = (name.sort, likeness, key_of(folded_name, likeness))
        first = first_with_key.get_or_insert(key, name.text)
        if closest is none and first != name.text { closest = first }
      }

      other = closest else continue
      message = "{describe(name)} is not the same as {spelled_out(other)}"
      warnings.push(warning(record.origin, message))
    }
  }

  warnings
}

// Warns of each denial whose names the other records never put to use.
fn idle_denials(records: [Record]) -> List<Text> {
  var in_use = Set<Name>()
  for record in records {
    if record.kind == :deny { continue }
    in_use.add(target_name(record))
    if record.subject is :person(_) { in_use.add(subject_name(record.subject)) }
  }

  var warnings = List<Text>()
  for record in records {
    if record.kind != :deny { continue }
    for name in [subject_name(record.subject), target_name(record)] {
      if in_use.has(name) { continue }
      message = "this denial has no effect, since {describe(name)} {lack(name.sort)}"
      warnings.push(warning(record.origin, message))
    }
  }

  warnings
}

// Warns once for each group in a membership that has no members, or passes nothing on to them.
fn idle_memberships(records: [Record]) -> List<Text> {
  var with_members = Set<Text>(), subjects = Set<Text>()
  for record in records {
    if record.kind == :member { with_members.add(record.target) }
    if record.subject is :group(group) { subjects.add(group) }
  }

  var warnings = List<Text>(), warned = Set<Text>()
  for record in records {
    if record.kind != :member { continue }
    for name in [subject_name(record.subject), target_name(record)] {
      if name.sort != :group or warned.has(name.text) { continue }
      has_members = with_members.has(name.text)
      if has_members and subjects.has(name.text) { continue }
      warned.add(name.text)
      reason = if has_members { "has no rules and is in no group" } else { lack(:group) }
      message = "this membership has no effect, since {describe(name)} {reason}"
      warnings.push(warning(record.origin, message))
    }
  }

  warnings
}

table lack(sort: Sort) -> Str {
  :person => "has no memberships or grants"
  :group  => "has no members"
  :role   => "is never granted"
}

fn subject_name(subject: Subject) -> Name {
  match subject {
    :person(text) => Name { sort: :person, text }
    :group(text) => Name { sort: :group, text }
  }
}

fn target_name(record: Record) -> Name {
  Name { sort: if record.kind == :member { :group } else { :role }, text: record.target }
}

fn describe(name: Name) -> Text { "{name.sort.name} {spelled_out(name.text)}" }

// Quotes a name, and gives the code of each character that's hard to see.
fn spelled_out(name: Str) -> Text {
  var shown = ""
  for char in name.chars {
    if is_hard_to_see(char) {
      shown.add("<U+{Int(char).hex(4).upper_ascii()}>")
    } else {
      shown.push_char(char)
    }
  }

  quoted(shown)
}

fn warning(origin: Origin, message: Str) -> Text { "{describe_origin(origin)}: warning: {message}" }
