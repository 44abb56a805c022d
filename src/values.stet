// Says how a cell or an option is read. The searches for remarks and stray quotes use this too, so
// they know a record by every spelling that's accepted.
import unicode
import ./instants
import ./records { Kind }
import ./spans { Instant }

pub type SubjectType = person | group

// Tells the user what `time_in` accepts.
pub const time_forms =
  "a date such as 2024-03-31, or a time in whole seconds such as 2024-03-31T09:30:00Z"

// Spaces around a value never count.
pub fn text_in(written: Str) -> Str { unicode.trim(written) }

// Reads a heading or a keyword, which may be in any case.
pub fn word_in(written: Str) -> Text { text_in(written).lower_ascii() }

pub fn kind_in(written: Str) -> Kind? { Kind.from_name(word_in(written)) }

pub fn subject_type_in(written: Str) -> SubjectType? { SubjectType.from_name(word_in(written)) }

pub fn is_kind(written: Str) -> Bool { kind_in(written) is not none }

pub fn is_subject_type(written: Str) -> Bool { subject_type_in(written) is not none }

// This refuses nothing. A record's names are checked first, and an option's has to be a record's.
pub fn name_in(written: Str) -> Text { unicode.nfc(text_in(written)) }

pub fn time_in(written: Str) -> Instant? { instants.parse(text_in(written)) }
