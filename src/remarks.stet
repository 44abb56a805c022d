// Takes the remarks out of a file, before it's read as CSV.

const byte_order_mark = "\u{feff}"

// Leaves an empty line in place of each remark, so that every row stays on its line.
pub fn without_remarks(text: Str) -> Text {
  var kept = List<Str>(), is_in_quotes = false
  for at, line in text.split('\n').list() {
    written = if at == 0 { line.trim_prefix(byte_order_mark) } else { line }
    if not is_in_quotes and written.starts_with("#") {
      kept.push("")
      continue
    }

    kept.push(line)
    if line.count("\"") % 2 == 1 { is_in_quotes = not is_in_quotes }
  }

  kept.join("\n")
}
