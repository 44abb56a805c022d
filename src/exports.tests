// Generated records, spread over three files that are each written in their own untidy way. The
// writer notes where it put each row, so tests can check the places that the program cites.
import ./csv_text { LineEnd }
import ./model { Draft, day }
import ./spans { open_end, open_start }

type FileNumber = Int where 0 <= it < 3
type Rotation = Int where 0 <= it < 7
type Spelling = plain | padded_capitals | with_offset
type Clutter = nothing | after_empty_line | after_blank_cells | with_long_note | with_ticket

table Remark | written: Str {
  bare       | "#"
  inches     | "# from HR, 5\" binder"
  opening    | "# see,\"the old list"
  closing    | "# and the new one\""
  kinds      | "# Kinds: member, grant, deny"
  as_wide    | "# Rules,,,,,,"
  headings   | "# Columns: note, kind, subject_type, subject"
}

type Remarks = [Remark?; 2]

pub data Style {
  rotation: Rotation,
  has_mark: Bool,
  end: LineEnd,
  has_last_line_end: Bool,
  first_remarks: Remarks,
  last_remarks: Remarks,
}

pub data Entry {
  draft: Draft,
  file: FileNumber,
  spelling: Spelling,
  clutter: Clutter,
  remarks_above: Remarks,
}

pub data File { name: Text, text: Text }

// `places` has the file and line of each entry, as in "1.csv:4".
pub data Export { files: List<File>, places: List<Text> }

const untidy_columns: List<Text> = [
  "kind", "subject_type", "Subject", " target ", "from", "UNTIL", "note",
]

fn Entry.time(self, instant: Int) -> Text {
  if instant == open_start or instant == open_end { return "" }
  if @spelling == :with_offset { "{day(instant - 1)}T22:30:00.000-01:30" } else { day(instant) }
}

// Returns the cells as they're written in CSV, in the order of `untidy_columns`.
pub fn Entry.cells(self) -> List<Text> {
  fact = @draft.fact()
  (subject_type, subject) = match fact.subject {
    :person(name) => ("person", name)
    :group(name) => ("group", name)
  }

  // The note's second line has a row's commas, but no piece of it is a kind or a subject type.
  note = match @clutter {
    :with_long_note => "\"was:\ndenied,people,a,a,,,\"\"x\"\"\""
    :with_ticket => "#4711"
    else => ""
  }

  (from, until) = (@time(fact.start), @time(fact.end))
  if @spelling != :padded_capitals {
    return [fact.kind.name, subject_type, subject, fact.target, from, until, note]
  }

  (kind, sort) = (fact.kind.name.upper_ascii(), subject_type.upper_ascii())
  [" {kind}", "{sort}\t", "\" {subject} \"", "{fact.target}\u{a0}", " {from}", "{until} ", note]
}

pub fn Style.line(self, cells: [Text]) -> Text {
  List.filled_by(cells.size, at => cells[(at + @rotation) % cells.size]).join(",")
}

fn lines_of(remarks: Remarks) -> List<Text> {
  remarks.filter_map(remark => remark.map(one => "{one.written}"))
}

// `cells_at` gives the cells to write for the entry at each position.
pub fn export(entries: [Entry], styles: [Style; 3], cells_at: fn(Int) -> List<Text>) -> Export {
  var files = List<File>(), places = List.filled_by(entries.size, at => "entry {at}")
  for number, style in styles {
    name = "{number}.csv"
    var text: Text = if style.has_mark { "\u{feff}" } else { "" }
    for remark in lines_of(style.first_remarks) { text.add(remark + style.end.written) }
    text.add(style.line(untidy_columns))
    for at, entry in entries {
      if entry.file != number { continue }
      text.add(style.end.written)
      if entry.clutter == :after_empty_line { text.add(style.end.written) }
      if entry.clutter == :after_blank_cells { text.add(", ,,\"\",,,{style.end.written}") }
      for remark in lines_of(entry.remarks_above) { text.add(remark + style.end.written) }
      places[at] = "{name}:{text.count("\n") + 1}"
      text.add(style.line(cells_at(at)))
    }

    for remark in lines_of(style.last_remarks) { text.add(style.end.written + remark) }
    if style.has_last_line_end { text.add(style.end.written) }
    files.push(File { name, text })
  }

  Export { files, places }
}
