import ./helpers { directory_of, fact }
import ./spans { open_end, open_start }

test "a name's quotes are doubled wherever it's printed" {
  directory = directory_of([
    fact(:member, :person(`p"`), `g"`, open_start, open_end),
    fact(:grant, :group(`g"`), `r"`, open_start, open_end),
    fact(:deny, :person(`q"`), `r"`, open_start, open_end),
  ])
  expect describe_person(directory, `p"`, Question {}).lines() == [
    `"p""" held "r""" at all times`,
    `  granted at all times by`,
    `    test:1: person "p""" is in group "g""" at all times`,
    `    test:2: group "g""" is granted "r""" at all times`,
  ]
  expect describe_person(directory, `q"`, Question {}) == `"q""" was never granted a role` + "\n"
}

test "a file's name can't forge a line of the report" {
  expect describe_origin(Origin { file: "a\nb\u{1b}.csv", line: 2 }) == "a\u{fffd}b\u{fffd}.csv:2"
}
