// Guesses whether a line that would pass for a remark is a badly broken record, or hides one. No
// valid record depends on these guesses, since `is_remark` has kept those before it asks.
import ./values { is_kind, is_subject_type, word_in }

// What a record looks like under a file's header.
pub type Shape { width: Size, kind_at: Size, subject_type_at: Size, may_start_with_hash: Bool }

// Returns none if the row isn't a header.
pub fn shape_under(row: [Text]) -> Shape? {
  headings = row.map(cell => word_in(cell))
  Shape {
    width: headings.size,
    kind_at: try headings.find("kind"),
    subject_type_at: try headings.find("subject_type"),
    may_start_with_hash: headings[0] is not "kind" | "subject_type" | "from" | "until",
  }
}

// A remark only ends at an LF, but an editor may show what follows a lone CR as a line of its own.
pub fn hides_record_after_cr(line: Str, shape: Shape) -> Bool {
  shown_lines = line.split('\r').list()
  shown_lines[1..].any(shown => shape.resembles(cells_ignoring_quotes(shown)))
}

// `csv_cells` is the row that CSV reads from the start of the line, and is empty if that fails.
pub fn is_broken_record(line: Str, csv_cells: [Text], shape: Shape) -> Bool {
  if not shape.may_start_with_hash { return false }

  // A record that's cut short, as in `#1,deny,person`, or one of several lines with a wrong cell.
  if shape.resembles(csv_cells) { return true }

  // One whose cells a stray quote has joined or left unreadable, as in `#1,"deny,person`.
  unquoted_cells = cells_ignoring_quotes(line)
  if shape.resembles(unquoted_cells) { return true }

  // If CSV can't read the line, it may be only a piece of a row, so its columns are unknown.
  csv_cells.is_empty() and shape.has_keywords_anywhere(unquoted_cells)
}

// Says that the cells have two of a record's three signs: its kind, its subject type and its width.
fn Shape.resembles(self, cells: [Text]) -> Bool {
  has_kind = @cells_meant_for(@kind_at, cells).any(cell => is_kind(cell))
  has_type = @cells_meant_for(@subject_type_at, cells).any(cell => is_subject_type(cell))
  if cells.size == @width { has_kind or has_type } else { has_kind and has_type }
}

// Each stray comma may have pushed a column's cell one place to the right.
fn Shape.cells_meant_for(self, column: Size, cells: [Text]) -> [Text] {
  if column >= cells.size { return [] }
  cells[column..].first_items(1 + max(cells.size - @width, 0))
}

// Says that the cells have a kind and a subject type, as far apart as their columns are.
fn Shape.has_keywords_anywhere(self, cells: [Text]) -> Bool {
  for at, cell in cells {
    other = cells.get(at - @kind_at + @subject_type_at) else continue
    if is_kind(cell) and is_subject_type(other) { return true }
  }

  false
}

fn cells_ignoring_quotes(line: Str) -> List<Text> {
  line.split(',').map(cell => cell.replace("\"", ""))
}
