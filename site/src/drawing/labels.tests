// That's about the chart's own room.
fn shown(names: List<Text>) -> List<Text> {
  of_neighborhoods(names, 2_780).map(label => "{label.rank} {label.text}")
}

test "names that fit are all shown" {
  expect shown(["Oak", "Elm"]) == ["0 Oak", "1 Elm"]
  expect shown(List.filled_by(14, i => "{i}")).size == 14
  expect shown(List.filled_by(15, i => "{i}")) == []
}

test "labels that would read alike are all left off, and the others stay" {
  wards = List.filled_by(9, i => "Ward {10 + i}")
  expect shown(wards + ["Ward 19"]) == [] and shown(wards + ["Oak"]) == ["9 Oak"]
  expect shown(["Upper East Side", "Oak", "UPPER EAST END", "Elm", "Fen"])
    == ["1 Oak", "3 Elm", "4 Fen"]

  // A browser draws two spaces as one.
  expect shown(["Old Town", "Old  Town", "Oak"]) == ["2 Oak"]
}

test "a label that would touch the one before it is left off" {
  expect shown(["MEADOWWOOD", "WOODMERE", "HOMEWOOD", "Hill", "Little Hill"])
    == ["0 MEADOWWOOD", "2 HOMEWOOD", "3 Hill", "4 Little Hill"]
}
