import unicode
import ./helpers { Fact, directory_of, fact }
import ./model { Draft }

fn warnings_for(facts: [Fact]) -> List<Text> { find_warnings(directory_of(facts).records) }

fn no_effect(line: Int, reason: Str) -> Text {
  "test:{line}: warning: this membership has no effect, since {reason}"
}

test "a second spelling is reported once, and only among names of the same sort" {
  expect warnings_for([
    fact(:member, :person("Ann"), "Staff", 0, 9),
    fact(:member, :person("Bo"), "staff", 0, 9),
    fact(:grant, :group("staff"), "ANN", 0, 9),
  ])
    == [
      `test:2: warning: group "staff" is not the same as "Staff"`,
      no_effect(1, `group "Staff" has no rules and is in no group`),
    ]
}

test "a denial that names something unused is reported" {
  expect warnings_for([
    fact(:member, :person("Ann"), "temps", 0, 9),
    fact(:grant, :group("temp"), "pay", 0, 9),
    fact(:deny, :person("Ann"), "pay", 0, 9),
    fact(:deny, :group("temps"), "pay", 0, 9),
    fact(:deny, :person("Anne"), "pay", 0, 9),
    fact(:deny, :group("temp"), "pay", 0, 9),
    fact(:deny, :person("Ann"), "pays", 0, 9),
  ])
    == [
      `test:5: warning: this denial has no effect, since person "Anne" has no memberships or grants`,
      `test:6: warning: this denial has no effect, since group "temp" has no members`,
      `test:7: warning: this denial has no effect, since role "pays" is never granted`,
    ]
}

test "a person's second spelling is reported, even if it's an accented letter's case" {
  expect warnings_for([
    fact(:grant, :person("Émile"), "pay", 0, 9),
    fact(:member, :person("émile"), "barred", 0, 9),
  ])
    == [
      `test:2: warning: person "émile" is not the same as "Émile"`,
      no_effect(2, `group "barred" has no rules and is in no group`),
    ]
}

// Returns the characters that Unicode gives a property.
fn chars_with(property: Str) -> List<Char> {
  bounds = unicode.property_ranges(property) else panic("Unicode has the property")
  var chars = List<Char>()
  for pair in bounds.chunks(2) {
    for code in pair[0]..=pair[1] {
      chars.push(Char.of(u32(code)) else panic("it's a character"))
    }
  }

  chars
}

const plain_name = "d'arcy \"jim\" lee-roy"
const invisibles = chars_with("Default_Ignorable_Code_Point")
const spaces = chars_with("Space_Separator")
const dashes = chars_with("Dash_Punctuation")

// The characters on each line count as one. The plainest comes first.
const alike: List<List<Char>> = [
  "iIıİ".char_list(),
  "'‘’‚‛‹›ʼ´`＇".char_list(),
  "\"“”„\u{201f}«»\u{ff02}".char_list(),
  dashes + ['\u{2212}'],
]

// The ways in which a name changes, without seeming to, as it's typed, autocorrected or pasted.
type Disguise =
  | invisible(which: u16, place: u8)
  | other_space(which: u8)
  | extra_space(which: u8)
  | other_dash(which: u8)
  | curly_apostrophe
  | curly_quotes
  | other_of_line(line: u8, which: u8)
  | capitals

fn Disguise.apply(self, name: Str) -> Text {
  match self {
    :invisible(which, place) => {
      at = unicode.first_graphemes(name, Int(place) % (name.char_count() + 1)).size
      "{name[..at]}{invisibles[Int(which) % invisibles.size]}{name[at..]}"
    }
    :other_space(which) => name.replace(" ", "{spaces[Int(which) % spaces.size]}")
    :extra_space(which) => {
      at = name.find(' ') else name.size
      "{name[..at]}{spaces[Int(which) % spaces.size]}{name[at..]}"
    }
    :other_dash(which) => name.replace("-", "{dashes[Int(which) % dashes.size]}")
    :curly_apostrophe => name.replace("'", "\u{2019}")
    :curly_quotes => name.replace(" \"", " \u{201c}").replace("\" ", "\u{201d} ")
    :other_of_line(line, which) => {
      chars = alike[Int(line) % alike.size]
      name.replace("{chars[0]}", "{chars[Int(which) % chars.size]}")
    }
    :capitals => name.upper_ascii()
  }
}

fn fact_that_names(sort: Sort, name: Str) -> Fact {
  match sort {
    :person => fact(:member, :person(name), "staff", 0, 9)
    :group => fact(:member, :person("Bo"), name, 0, 9)
    :role => fact(:grant, :person("Bo"), name, 0, 9)
  }
}

// Gives each group a rule, so that every membership has an effect.
fn with_rules(facts: [Fact]) -> List<Fact> {
  memberships = facts.filter(one => one.kind == :member)
  facts + memberships.map(one => fact(:grant, :group(one.target), "pay", 0, 9))
}

test "two spellings that look alike are always warned of" (
  sort: Sort,
  first: List<Disguise>,
  second: List<Disguise>,
) {
  names = [first, second].map(disguises => {
    var name: Text = plain_name
    for disguise in disguises { name = disguise.apply(name) }
    name
  })

  warnings = warnings_for(with_rules(names.map(name => fact_that_names(sort, name))))
  expect warnings.size == if names[0] == names[1] { 0 } else { 1 }
  expect warnings.all(one => one.starts_with("test:2: warning: {sort.name} "))
}

test "names that anyone can tell apart aren't warned of" {
  names = ["team 1 12", "team 11 2", "team 1-12", "C", "C++", "C#", "Rene", "Ren\u{e9}"]
  expect warnings_for(with_rules(names.map(name => fact_that_names(:group, name)))).is_empty()
}

test "a warning shows the characters that make a name differ" {
  expect warnings_for([
    fact(:grant, :person("O'Neil"), "sign-off", 0, 9),
    fact(:deny, :person("O'Neil"), "sign\u{2013}off", 0, 9),
  ])
    == [
      `test:2: warning: role "sign<U+2013>off" is not the same as "sign-off"`,
      `test:2: warning: this denial has no effect, since role "sign<U+2013>off" is never granted`,
    ]
}

test "a group is warned of once, at its first membership, and a subject before a target" {
  expect warnings_for([
    fact(:deny, :group("Ann"), "pay", 0, 9),
    fact(:member, :group("Ann"), "Leavrs", 0, 9),
    fact(:member, :group("Ann"), "Leavrs", 0, 9),
    fact(:grant, :person("Leavrs"), "pay", 0, 9),
  ])
    == [
      `test:1: warning: this denial has no effect, since group "Ann" has no members`,
      no_effect(2, `group "Ann" has no members`),
      no_effect(2, `group "Leavrs" has no rules and is in no group`),
    ]
}

test "a group with members and any record of its own isn't warned of, whatever the times" {
  expect warnings_for([
    fact(:member, :person("Ann"), "temps", 0, 1),
    fact(:grant, :person("Ann"), "pay", 0, 1),
    each(
      fact(:grant, :group("temps"), "pay", 5, 9),
      fact(:deny, :group("temps"), "pay", 5, 9),
      fact(:member, :group("temps"), "temps", 5, 9),
    ),
  ]).is_empty()
}

type Depth = Int where 1 <= it <= 5

// Ann reaches a denial through a chain of groups, among other records. Then one link is mistyped.
test "a misspelled group, or a person typed as one, never cuts off a denial in silence" (
  others: List<Draft>,
  depth: Depth,
) {
  var chain: List<Fact> = [fact(:member, :person("Ann"), "team 1", 0, 9)]
  for level in 1..depth {
    chain.push(fact(:member, :group("team {level}"), "team {level + 1}", 0, 9))
  }

  at = each(0..depth)
  chain[at] = each(
    Fact { ..chain[at], target: "taem {at + 1}" },
    Fact { ..chain[at], subject: :group(if at == 0 { "Ann" } else { "taem {at}" }) },
  )
  rules = [
    fact(:grant, :person("Ann"), "pay", 0, 9),
    fact(:deny, :group("team {depth}"), "pay", 0, 9),
  ]
  expect warnings_for(chain + rules + others.map(draft => draft.fact()))
    .any(one => one.starts_with("test:{at + 1}: warning: "))
}

fn warnings_about(names: [Text]) -> List<Text> {
  warnings_for(names.map(name => fact_that_names(:role, name)))
}

test "a name is warned of beside its capitals or small letters, in any alphabet" {
  for letter in chars_with("Cased") {
    name = unicode.nfc("1{letter}")
    for other in [unicode.upper(name), unicode.lower(name)] {
      expect warnings_about([name, other]).size == if name == other { 0 } else { 1 }
    }
  }
}

test "two characters are warned of exactly if they're listed as alike" {
  (line, other_line) = (each(0..alike.size), each(0..alike.size))
  for one in alike[line] {
    for other in alike[other_line] {
      is_warned = line == other_line and one != other
      expect warnings_about(["a{one}b", "a{other}b"]).size == Int(is_warned)
    }
  }
}

test "odd quotes and dashes are shown by their codes, and letters as they're written" {
  line = each(0..alike.size)
  plain = "a{alike[line][0]}"
  for char in alike[line][1..] {
    shown = if line == 0 { "{char}" } else { "<U+{Int(char).hex(4).upper_ascii()}>" }
    expect warnings_about([plain, "a{char}"])
      == ["test:2: warning: role \"a{shown}\" is not the same as {quoted(plain)}"]
  }
}

test "the letters i stay alike under an accent, but the accent still counts" {
  accent = each("\u{301}", "\u{307}", "\u{323}", "\u{331}")
  names = alike[0].map(letter => unicode.nfc("{letter}{accent}"))
  expect warnings_about(names).size == names.size - 1
  expect warnings_about(["z", "\u{17c}", "i", "\u{ed}", "iz", "i\u{17c}"]).is_empty()
}

test "a warning names the first close look-alike, or else the first rough one" {
  (far, near, name) = each(("Yılmaz", "YILMAZ", "Yilmaz"), ("İpek", "IPEK", "ipek"))
  expect warnings_about([far, near, name]) == [
    "test:2: warning: role \"{near}\" is not the same as \"{far}\"",
    "test:3: warning: role \"{name}\" is not the same as \"{near}\"",
  ]
}
