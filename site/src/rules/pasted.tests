import ./paste/helpers { read_past_headers, repeats_among }
import ./samples { Sketch, from_sketches }

test "a missing column, an open quote or too many sales stops everything" {
  expect read("area,year built,rooms,neighborhood,price") fails Unreadable {
    reason: "The first row has no column called “age”. Add an age column, or a sale date to go with the year built.",
  }

  expect read("1,2,3,\"Mill,5\n1,2,3,Mill,5") fails Unreadable { .. }
  expect read("1,2,3,Mill,5\n".repeat(most_sales)).sales.size == most_sales
  expect read("1,2,3,Mill,5\n".repeat(most_sales + 1)) fails Unreadable { .. }
  expect read(" \n") == Reading {}
}

test "sales that are written out read back the same" (sketches: List<Sketch>) {
  sales = from_sketches(sketches)
  lines = sales.map(
    sold => "\"{sold.price.with_commas()}\",{sold.home.neighborhood},{sold.home.rooms},{sold.home.age},{sold.home.area}\n"
  )
  repeats = repeats_among(List.filled_by(lines.size, i => (i + 2, lines[i])))
  expect read_past_headers("price,neighborhood,rooms,age,area\n" + lines.join(""))
    == Reading { sales, repeats }
}

test "no text makes it panic" (text: Text) {
  _ = read(text) catch _ { return }
}
