// The pieces that tests write CSV from.
import ./helpers { Fact }
import ./model { day }
import ./spans { open_end, open_start }

pub const columns: List<Text> = ["kind", "subject_type", "subject", "target", "from", "until"]
pub const denial: List<Text> = ["deny", "person", "Ann", "pay", "", ""]

// Only `bare_header` has no line end, so that a test can add columns to it.
pub const bare_header = columns.join(",")
pub const header = "{bare_header}\n"
pub const noted_header = "{bare_header},note\n"

pub table LineEnd | written: Str {
  lf              | "\n"
  cr_lf           | "\r\n"
}

pub table Note | written: Str     | has_stray_quote: Bool {
  blank        | ""               | false
  ditto        | "\""             | true
  opening      | "\"as above"     | true
  closing      | "as above\""     | true
  quoted       | "\"Lee, Ann\""   | false
  long         | "\"one\ntwo\""   | false
  ticket       | "#4711"          | false
  see_ticket   | "\"see\n#4712\"" | false
  tickets      | "\"#1\n#2\""     | false
}

// The cells are written as they are, so any quotes have to be in them already.
pub fn csv_line(cells: [Text], end: LineEnd = :lf) -> Text { cells.join(",") + end.written }

pub fn in_quotes(cell: Str) -> Text { "\"" + cell.replace("\"", "\"\"") + "\"" }

// Returns a plain file with the facts, from line 2 on.
pub fn file_of(facts: [Fact]) -> Text {
  header + facts.map(fact => csv_line(cells_of(fact))).join("")
}

fn cells_of(fact: Fact) -> List<Text> {
  (subject_type, subject) = match fact.subject {
    :person(name) => ("person", name)
    :group(name) => ("group", name)
  }

  from = if fact.start == open_start { "" } else { day(fact.start) }
  until = if fact.end == open_end { "" } else { day(fact.end) }
  [fact.kind.name, subject_type, subject, fact.target, from, until]
}
