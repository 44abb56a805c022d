import ./input { BadLine, parse_records }

const columns = "kind,subject_type,subject,target,from,until"

fn lines_of_records(text: Str) -> List<Int> {
  parse_records("in.csv", text).map(record => record.origin.line)
}

test "a # is ordinary text unless it starts its line" {
  start = each(" ", "\t", "\u{feff}")
  expect lines_of_records("{columns}\n{start}# Rules\n") fails BadLine {
    line: 2,
    problem: :bad_csv(:wrong_cell_count),
  }

  expect lines_of_records("\"#\",{columns}\n\"#1\",deny,person,#Ann,#pay,,") == [2]
}

test "the lines of a quoted note belong to that note" {
  note = each("\"a\n#b\"", "\"5\"\" wide\n#b\n#\"\"c\"", "\"\r\n#\"")
  expect lines_of_records("#\"\n{columns},n\ndeny,person,Ann,pay,,,{note}\n#\"") == [3]
  expect lines_of_records("{columns},n\ndeny,person,Ann,pay,,,\"a\n# b, deny\n\"") fails BadLine {
    line: 2,
    problem: :stray_quote,
  }
}
