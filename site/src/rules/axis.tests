import ./samples { numbered }

test "neighborhoods that tie are in the order of their first sales" {
  sales = numbered([(9, 1, 1, "Mill", 100), (9, 1, 1, "Fen", 50), (9, 1, 1, "Bay", 100)])
  expect Axis(:neighborhood, sales).neighborhoods == ["Fen", "Mill", "Bay"]
}

test "a stranger takes the dearer of two sides that are the same size" {
  line = Axis(:neighborhood, numbered([(9, 1, 1, "Bay", 900), (9, 1, 1, "Fen", 200)]))
  stranger = Home { area: 9, age: 1, rooms: 1, neighborhood: "Moor" }
  expect not Question { axis: line, threshold: 0 }.sends_left(stranger)
}
