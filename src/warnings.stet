// Looks for misspelled names. A denial with one would quietly miss the people it was meant for.
import unicode
import ./records { Origin, Record, Subject }
import ./report { describe_origin, quoted }

const dot_above = '\u{307}'

type Sort = person | group | role
data Name { sort: Sort, text: Text }

pub fn find_warnings(records: [Record]) -> List<Text> {
  look_alikes(records) + idle_denials(records) + idle_memberships(records)
}

// Warns once for each name that looks like an earlier one, but isn't the same. The warning gives
// the first close likeness, or else the first rough one.
fn look_alikes(records: [Record]) -> List<Text> {
  var warnings = List<Text>(), seen = Set<Name>()
  var first_close = Map<Name, Text>(), first_rough = Map<Name, Text>()
  for record in records {
    for name in [subject_name(record.subject), target_name(record)] {
      if seen.has(name) { continue }
      seen.add(name)
      key = Name { sort: name.sort, text: appearance(name.text) }
      close = first_close.get_or_insert(key, name.text)
      rough = first_rough.get_or_insert(Name { ..key, text: roughened(key.text) }, name.text)
      first = if close != name.text { close } else { rough }
      if first != name.text {
        warnings.push(
          warning(record.origin, "{describe(name)} is not the same as {spelled_out(first)}")
        )
      }
    }
  }

  warnings
}

// Returns a key that ignores case, invisible characters, and the style of spaces, dashes and
// curly quotes.
fn appearance(name: Str) -> Text {
  var plain = ""
  for char in name.chars {
    if not unicode.is_default_ignorable(char) { plain.push_char(plain_form(char)) }
  }

  unicode.name_key(unicode.words(plain).join(" "))
}

fn plain_form(char: Char) -> Char {
  match char {
    '\u{2018}' | '\u{2019}' => '\''
    '\u{201c}' | '\u{201d}' => '"'
    else => if unicode.category(char) == :dash_punctuation { '-' } else { char }
  }
}

// Makes an `appearance` ignore rarer quotes, the minus and the dot on an i. This has to come after
// case is folded, which turns İ into an i and a dot, and ŉ into an apostrophe and an n.
fn roughened(key: Str) -> Text {
  var rough = "", is_on_i = false
  for char in unicode.nfd(key).chars {
    if unicode.category(char) != :nonspacing_mark { is_on_i = char is 'i' | 'ı' }
    if is_on_i and char == dot_above { continue }
    rough.push_char(if char == 'ı' { 'i' } else { rough_form(char) })
  }

  rough
}

fn rough_form(char: Char) -> Char {
  match char {
    '\u{201a}' | '\u{201b}' | '\u{2039}' | '\u{203a}' | '\u{2bc}' | '\u{b4}' | '`' | '\u{ff07}' =>
      '\''
    '\u{201e}' | '\u{201f}' | '\u{ab}' | '\u{bb}' | '\u{ff02}' => '"'
    '\u{2212}' => '-'
    else => plain_form(char)
  }
}

// Warns of each denial whose names the other records never put to use.
fn idle_denials(records: [Record]) -> List<Text> {
  var in_use = Set<Name>()
  for record in records {
    if record.kind == :deny { continue }
    in_use.add(target_name(record))
    if record.subject is :person(_) { in_use.add(subject_name(record.subject)) }
  }

  var warnings = List<Text>()
  for record in records {
    if record.kind != :deny { continue }
    for name in [subject_name(record.subject), target_name(record)] {
      if in_use.has(name) { continue }
      message = "this denial has no effect, since {describe(name)} {lack(name.sort)}"
      warnings.push(warning(record.origin, message))
    }
  }

  warnings
}

// Warns once for each group in a membership that has no members, or passes nothing on to them.
fn idle_memberships(records: [Record]) -> List<Text> {
  var with_members = Set<Text>(), subjects = Set<Text>()
  for record in records {
    if record.kind == :member { with_members.add(record.target) }
    if record.subject is :group(group) { subjects.add(group) }
  }

  var warnings = List<Text>(), warned = Set<Text>()
  for record in records {
    if record.kind != :member { continue }
    for name in [subject_name(record.subject), target_name(record)] {
      if name.sort != :group or warned.has(name.text) { continue }
      has_members = with_members.has(name.text)
      if has_members and subjects.has(name.text) { continue }
      warned.add(name.text)
      reason = if has_members { "has no rules and is in no group" } else { lack(:group) }
      message = "this membership has no effect, since {describe(name)} {reason}"
      warnings.push(warning(record.origin, message))
    }
  }

  warnings
}

table lack(sort: Sort) -> Str {
  :person => "has no memberships or grants"
  :group  => "has no members"
  :role   => "is never granted"
}

fn subject_name(subject: Subject) -> Name {
  match subject {
    :person(text) => Name { sort: :person, text }
    :group(text) => Name { sort: :group, text }
  }
}

fn target_name(record: Record) -> Name {
  Name { sort: if record.kind == :member { :group } else { :role }, text: record.target }
}

fn describe(name: Name) -> Text { "{name.sort.name} {spelled_out(name.text)}" }

// Quotes a name, and gives the code of each character that can't be seen or passes for another.
fn spelled_out(name: Str) -> Text {
  var shown = ""
  for char in name.chars {
    is_odd_space = char.is_space() and char != ' '
    if is_odd_space or unicode.is_default_ignorable(char) or rough_form(char) != char {
      shown.add("<U+{Int(char).hex(4).upper_ascii()}>")
    } else {
      shown.push_char(char)
    }
  }

  quoted(shown)
}

fn warning(origin: Origin, message: Str) -> Text { "{describe_origin(origin)}: warning: {message}" }
