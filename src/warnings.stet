// Looks for misspelled names. A denial with one would quietly miss the people it was meant for.
import unicode
import ./records { Origin, Record, Subject }
import ./report { describe_origin, quoted }

type Sort = person | group | role
data Name { sort: Sort, text: Text }

pub fn find_warnings(records: [Record]) -> List<Text> {
  case_clashes(records) + idle_denials(records)
}

// Warns once for each name that differs only by case from an earlier one.
fn case_clashes(records: [Record]) -> List<Text> {
  var warnings = List<Text>(), seen = Set<Name>(), first_spellings = Map<Name, Text>()
  for record in records {
    for name in [subject_name(record.subject), target_name(record)] {
      if seen.has(name) { continue }
      seen.add(name)
      key = Name { sort: name.sort, text: unicode.name_key(name.text) }
      first = first_spellings.get_or_insert(key, name.text)
      if first != name.text {
        warnings.push(warning(record.origin, "{describe(name)} is not the same as {quoted(first)}"))
      }
    }
  }

  warnings
}

// Warns of each denial whose names the other records never put to use.
fn idle_denials(records: [Record]) -> List<Text> {
  var in_use = Set<Name>()
  for record in records {
    if record.kind == :deny { continue }
    in_use.add(target_name(record))
    if record.subject is :person(_) { in_use.add(subject_name(record.subject)) }
  }

  var warnings = List<Text>()
  for record in records {
    if record.kind != :deny { continue }
    for name in [subject_name(record.subject), target_name(record)] {
      if in_use.has(name) { continue }
      message = "this denial has no effect, since {describe(name)} {lack(name.sort)}"
      warnings.push(warning(record.origin, message))
    }
  }

  warnings
}

table lack(sort: Sort) -> Str {
  :person => "has no memberships or grants"
  :group  => "has no members"
  :role   => "is never granted"
}

fn subject_name(subject: Subject) -> Name {
  match subject {
    :person(text) => Name { sort: :person, text }
    :group(text) => Name { sort: :group, text }
  }
}

fn target_name(record: Record) -> Name {
  Name { sort: if record.kind == :member { :group } else { :role }, text: record.target }
}

fn describe(name: Name) -> Text { "{name.sort.name} {quoted(name.text)}" }

fn warning(origin: Origin, message: Str) -> Text { "{describe_origin(origin)}: warning: {message}" }
