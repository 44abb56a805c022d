import ./helpers { Row, directory_of, row }

fn warnings_for(rows: [Row]) -> List<Text> { find_warnings(directory_of(rows).records) }

test "a second spelling is reported once, and only among names of the same sort" {
  expect warnings_for([
    row(:member, :person("Ann"), "Staff", 0, 9),
    row(:member, :person("Bo"), "staff", 0, 9),
    row(:grant, :group("staff"), "ANN", 0, 9),
  ]) == [`test:2: warning: group "staff" is not the same as "Staff"`]
}

test "a denial that names something unused is reported" {
  expect warnings_for([
    row(:member, :person("Ann"), "temps", 0, 9),
    row(:grant, :group("temp"), "pay", 0, 9),
    row(:deny, :person("Ann"), "pay", 0, 9),
    row(:deny, :group("temps"), "pay", 0, 9),
    row(:deny, :person("Anne"), "pay", 0, 9),
    row(:deny, :group("temp"), "pay", 0, 9),
    row(:deny, :person("Ann"), "pays", 0, 9),
  ])
    == [
      `test:5: warning: this denial has no effect, since person "Anne" has no memberships or grants`,
      `test:6: warning: this denial has no effect, since group "temp" has no members`,
      `test:7: warning: this denial has no effect, since role "pays" is never granted`,
    ]
}

test "a person's second spelling is reported, even if it's an accented letter's case" {
  expect warnings_for([
    row(:grant, :person("Émile"), "pay", 0, 9),
    row(:member, :person("émile"), "barred", 0, 9),
  ]) == [`test:2: warning: person "émile" is not the same as "Émile"`]
}
