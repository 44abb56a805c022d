// Looks for records that stray quotes have swallowed. A ditto mark in the notes of two rows is
// valid CSV, and makes one cell of all that's between them.
import unicode
import ./records { Kind }

const line_breaks = ascii_set("\r\n")
const cuts = ascii_set(",\r\n")

// Real notes run over several lines too, so a line break alone isn't enough.
pub fn swallows_record(row: [Text]) -> Bool {
  row.any(cell => has_line_break(cell) and has_kind(cell))
}

fn has_line_break(text: Str) -> Bool { text.bytes.find_in(line_breaks) is not none }

fn has_kind(text: Str) -> Bool { text.split_in(cuts).any(is_kind) }

// This has to take every spelling that the `kind` column does.
fn is_kind(piece: Str) -> Bool {
  Kind.from_name(unicode.trim(piece).lower_ascii()) is not none
}
