// Says which names look alike. Two names do if they have the same key.
import unicode

const dot_above = '\u{307}'

// A rough likeness ignores all that a close one does, and more. Either gets a warning. But a name
// may have several look-alikes, and a close one was likelier meant, so that's tried first.
pub type Likeness = close | rough

// These are the characters that README.md lists, in its order. The compiler only takes two of them
// as codes: the reversed double quote U+201F, and the full-width one U+FF02.
fn plain_form(char: Char, likeness: Likeness) -> Char {
  match (likeness, char) {
    (_, 'a'..='z' | '0'..='9' | ' ') => char  // This arm is only for speed.
    (:rough, 'ı') => 'i'
    (_, '‘' | '’') => '\''
    (:rough, '‚' | '‛' | '‹' | '›' | 'ʼ' | '´' | '`' | '＇') => '\''
    (_, '“' | '”') => '"'
    (:rough, '„' | '\u{201f}' | '«' | '»' | '\u{ff02}') => '"'
    (:rough, '−') => '-'  // This is the minus, U+2212.
    else => if is_dash(char) { '-' } else { char }
  }
}

fn is_dash(char: Char) -> Bool { unicode.category(char) == :dash_punctuation }

// Takes out what no likeness counts: case, invisible characters and the style of spaces. This comes
// before `key_of`, since it turns İ into an i and a dot, and ŉ into an apostrophe and an n.
pub fn folded(name: Str) -> Text {
  var visible = ""
  visible.reserve(name.size)
  for char in name.chars {
    if not unicode.is_default_ignorable(char) { visible.push_char(char) }
  }

  unicode.nfd(unicode.name_key(unicode.words(visible).join(" ")))
}

// Gives each character its plain form. A rough likeness also ignores a dot above an i.
pub fn key_of(folded_name: Str, likeness: Likeness) -> Text {
  var key = "", is_on_i = false
  key.reserve(folded_name.size)
  for char in folded_name.chars {
    plain = plain_form(char, likeness)
    is_on_i = plain == 'i' or (is_on_i and unicode.category(char) == :nonspacing_mark)
    if likeness == :rough and is_on_i and char == dot_above { continue }
    key.push_char(plain)
  }

  key
}

// Says that the character can't be seen, or passes for a plain space, quote or dash.
pub fn is_hard_to_see(char: Char) -> Bool {
  (char.is_space() and char != ' ')
    or unicode.is_default_ignorable(char)
    or (char != 'ı' and plain_form(char, :rough) != char)
}
