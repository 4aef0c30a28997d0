import random
import ../pasted { read }
import ../sale { Sale }
import ../samples { Sketch, export_rows, from_sketches, numbered }
import ./helpers { cells_under, shuffled_columns, unit_refusal }

test "with no way to tell an age, the paste is refused and what's needed is said" {
  (removed, instead) = each(
    ([2][..], "a sale date to go with the year built"),
    ([5][..], "a year built to go with the sale date"),
    ([5, 2][..], "a sale date and a year built"),
  )
  separator = each(",", "\t")
  lines = export_rows.lines().map(line => {
    var cells = line.split(',').list()
    for at in removed { _ = cells.remove(at) }
    cells.join(separator)
  })

  expect read(lines.join("\n")) fails Unreadable {
    reason: "The first row has no column called “age”. Add an age column, or {instead}.",
  }
}

test "rows aren't read by the wrong header" {
  above = each(
    "Sales in,2026",
    "area,age,rooms,zip,price\n1000,40,3,Mill,100000",
    "1000,40,3,Mill,100000",
  )
  header = each("area,rooms,age,zip,price", "Sq Ft,Beds,Baths,Zip,Price")
  expect read("{above}\n{header}\n1100,4,2,Park,200000") fails Unreadable {
    reason: "Line {above.lines().size + 1} is a header, and its columns differ from those above it. Paste one table, with its header in the first row.",
  }
}

test "tables that are pasted together are read if their columns agree, and otherwise refused" (
  tables: List<(List<Sketch>, Bool)>,
  seed: u16,
) {
  (separator, has_title) = (each("\t", ","), each(false, true))
  var rng = random.new(seed), lines = List<Text>(), sales = List<Sale>()
  var orders = List<List<Text>>()

  // A title leaves the paste with no header, so it's taken to have the usual columns.
  if has_title {
    lines.push("Sales in{separator}2026")
    orders.push(["area", "age", "rooms", "zip", "price"])
  }

  for (sketches, is_like_first) in tables {
    columns = if is_like_first and orders.size > 0 {
      copy orders[0]
    } else {
      shuffled_columns([], edit rng)
    }

    lines.push(columns.join(separator))
    for sold in from_sketches(sketches) {
      lines.push(cells_under(columns, sold).join(separator))
      sales.push(Sale { ..sold, id: sales.size + 1 })
    }

    orders.push(columns)
  }

  if orders.all(columns => columns == orders[0]) {
    expect read(lines.join("\n")).sales == sales
  } else {
    expect read(lines.join("\n")) fails Unreadable { .. }
  }
}

test "a row whose cells have their units isn't taken for a header" {
  reading = read("900,1,3,Mill,5000\n1450 sq ft,32 years old,3 beds,District 5,call")
  expect reading.sales.size == 1 and reading.skipped.map(problem => problem.line) == [2]
}

test "a row of optional columns' names is only left out" {
  reading = read("area,age,rooms,zip,price\nDate,Address,Built,Subdivision,Beds\n900,1,3,Fen,5000")
  expect reading.sales.size == 1 and reading.skipped.map(problem => problem.line) == [2]
}

test "a listing service's names make a later row a header" {
  above = "area,age,rooms,neighborhood,price\n1000,20,3,Oak,200000"
  expect read("{above}\nTotal SqFt,Age,Beds,Subdivision,Closed Price\n2000,35,4,Elm,400000").sales
    == numbered([(1_000, 20, 3, "Oak", 200_000), (2_000, 35, 4, "Elm", 400_000)])
  expect read("{above}\nTotal SqFt,Beds,Age,Subdivision,Closed Price") fails Unreadable {
    reason: "Line 3 is a header, and its columns differ from those above it. Paste one table, with its header in the first row.",
  }

  expect read("{above}\nTotal SqFt,Age,Beds,Subdivision,Sales Price ($000)") fails Unreadable {
    reason: unit_refusal("Sales Price ($000)", "price", "dollars", line: 3),
  }
}

test "a later header has to agree on the columns that an age comes from" {
  header = export_rows.lines()[0]
  expect read("{export_rows}\n{export_rows}").sales.size == 12

  later = each(
    header.replace("Address,Close Date", "Close Date,Address"),
    header.replace("Year Built", "Age"),
    header.replace("MLS #", "Age"),
    "Close Date,Year Built,Amount,GLA,Beds",
  )
  expect read("{export_rows}\n{later}") fails Unreadable {
    reason: "Line 8 is a header, and its columns differ from those above it. Paste one table, with its header in the first row.",
  }
}
