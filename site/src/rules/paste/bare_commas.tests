import random { Rng }
import ../pasted { Reading, read }
import ../sale { Age, Price, Rooms }
import ../samples { Few, numbered }
import ./helpers { read_past_headers }
import ./tally { Problem }

test "a price that's cut at its comma is skipped, even if there's a column to spare" {
  (others, row) = each(
    ("price,notes", "412,000"),
    ("price,", "$412,500.00"),
    ("price,notes,agent", "1,412,000"),
    ("list price,price,notes", "420,500,412000"),
  )
  reading = read("area,age,rooms,neighborhood,{others}\n1450,32,5,Old Town,{row}")
  expect reading.sales.is_empty() and reading.skipped.size == 1
}

test "a price that's cut at its comma is skipped where the age is worked out too" {
  reading = read("date,built,area,rooms,zip,price,notes\n3/4/26,2000,900,3,Fen,412,000")
  expect reading.sales.is_empty() and reading.skipped.size == 1
}

test "the reason names the number that may have been cut" {
  reading =
    read("neighborhood,rooms,age,area,price,notes\nMill,5,32,1,450,412000\nMill,5,32,1450,412,000")
  expect reading.skipped.map(problem => problem.reason) == [
    "“1,450” may be one number. If so, put quotes around it.",
    "“412,000” may be one number. If so, put quotes around it.",
  ]
}

test "numbers that only happen to be side by side are read" {
  expect read_past_headers(
    "rooms,baths,area,age,neighborhood,price,lot\n5,2,950,102,Mill,412000,500"
  ) == Reading { sales: numbered([(950, 102, 5, "Mill", 412_000)]) }

  // Here a comma can't have cut anything, or there's no cell to spare.
  text = each(
    "area\tage\trooms\tneighborhood\tprice\tlot\n950\t102\t5\tMill\t412\t500",
    "price,area,age,rooms,neighborhood\n412,950,102,5,Mill",
  )
  expect read_past_headers(text) == Reading { sales: numbered([(950, 102, 5, "Mill", 412)]) }
}

test "a price in quotes isn't joined to the number after it" {
  (column, first, second) = each(("$/SqFt", 284, 376), ("DOM", 120, 12))
  reading = read_past_headers("""
    Sq Ft,Age,Beds,Neighborhood,Sale Price,{column}
    1450,32,3,Old Town,"$412,000",{first}
    2100,8,4,Lakeside,"$789,500",{second}
    """)
  expect reading == Reading {
    sales: numbered([(1_450, 32, 3, "Old Town", 412_000), (2_100, 8, 4, "Lakeside", 789_500)]),
  }
}

test "a price in quotes isn't joined to the number before it" {
  reading = read_past_headers("""
    Neighborhood,Sq Ft,Age,Beds,Baths,Sale Price,Notes
    Old Town,"1,450",32,3,2,"412,000",as is
    """)
  expect reading == Reading { sales: numbered([(1_450, 32, 3, "Old Town", 412_000)]) }
}

test "a price in quotes isn't joined to the floor area" {
  reading = read_past_headers("""
    Neighborhood,Sale Price,Sq Ft,Beds,Age,Notes
    Old Town,"412,000",950,2,40,as is
    """)
  expect reading == Reading { sales: numbered([(950, 40, 2, "Old Town", 412_000)]) }
}

test "quotes say where a price ends, even if they have no comma in them" {
  cells = each(`"412",120`, `412,"120"`, ` "412" , 120`)
  expect read_past_headers("area,age,rooms,neighborhood,price,notes\n1450,32,5,Old Town,{cells}")
    == Reading { sales: numbered([(1_450, 32, 5, "Old Town", 412)]) }
}

test "two cells without quotes may be one number, whatever quotes the others have" {
  reading = read_past_headers("""
    area,age,rooms,neighborhood,price,notes
    1450,32,5,Old Town,412,000
    "1,450",32,5,"Old Town",412,000
    """)
  reason = "“412,000” may be one number. If so, put quotes around it."
  expect reading == Reading { skipped: [Problem { line: 2, reason }, Problem { line: 3, reason }] }
}

test "a number with a bare comma is never misread, in any order of columns" (
  area: Area,
  price: Price,
  order: u16,
  spare_columns: Few,
) {
  // A neighborhood that's a number can't give away that the cells have moved along.
  var cells = [
    ("area", if order % 2 == 0 { area.with_commas() } else { "{area}" }),
    ("age", "32"),
    ("rooms", "5"),
    ("zip", "60"),
    ("price", if order % 3 == 0 { "{price}" } else { price.with_commas() }),
  ]
  var rng = random.new(order)
  rng.shuffle(edit cells)

  header = cells.map(cell => cell.0).join(",") + ",notes".repeat(spare_columns - 1)
  reading = read("{header}\n{cells.map(cell => cell.1).join(",")}")
  is_cut = cells.any(cell => cell.1.has(','))
  expect reading.sales == if is_cut { [] } else { numbered([(area, 32, 5, "60", price)]) }
}

// Many of these could pass for the start or the end of a number, and some have quotes of their own.
const unused_cells = [
  "2", "12", "284", "000", "$284", "284.50", "120k", "5,200", "$420,500", "", "as is", "\"",
  "\"2\",000", "two\r\nlines",
]

// A cell has quotes if it needs them, and now and then if it doesn't. Three digits could be the end
// of a number, so either they or the cell before them has quotes.
fn with_some_quotes(cells: [Text], edit rng: Rng) -> List<Text> {
  var has_quotes = List<Bool>()
  for at, cell in cells {
    has_quotes.push(cell.bytes.any(byte => byte is ',' | '"' | '\n') or rng.below(4) == 0)
    digits = cell.bytes.find_where(byte => not byte.is_digit()) else cell.size
    if digits == 3 and at > 0 and not has_quotes[at - 1] and not has_quotes[at] {
      has_quotes[at - rng.below(2)] = true
    }
  }

  List.filled_by(cells.size, at => {
    if has_quotes[at] { "\"{cells[at].replace("\"", "\"\"")}\"" } else { cells[at] }
  })
}

test "in any layout, a CSV file loses just the rows with a bare comma in a price or an area" (
  drawn: List<(Area, Age, Rooms, Price)>,
  unused_columns: Few,
  seed: u16,
) {
  (start, comma, line_end) = each(("", ",", "\n"), ("\u{feff}", ",", "\r\n"), ("", " , ", "\n\n"))
  var rng = random.new(seed), columns: List<Text> = ["area", "age", "rooms", "zip", "price"]
  columns.grow_by(unused_columns - 1, "other")
  rng.shuffle(edit columns)

  // The rows leave off the notes, so counting their cells doesn't show a cut.
  var text = start + with_some_quotes(columns + ["notes"], edit rng).join(comma)
  var kept = List<(Area, Age, Rooms, Str, Price)>(), cut_lines = List<Int>()
  for (area, age, rooms, price) in drawn {
    zip = ["Old Town", "606", "\"Old\" Mill", "\"Mill\""][rng.below(4)]
    cells = columns.map(column => match column {
      "area" => if rng.below(2) == 0 { area.with_commas() } else { "{area}" }
      "age" => "{age}"
      "rooms" => "{rooms}"
      "zip" => Text(zip)
      "price" => "{["", "$"][rng.below(2)]}{price.with_commas()}"
      else => Text(unused_cells[rng.below(unused_cells.size)])
    })

    var written = with_some_quotes(cells, edit rng)
    text.add(line_end)
    at = rng.below(columns.size)
    if columns[at] is "area" | "price" and cells[at].has(',') {
      written[at] = cells[at]
      cut_lines.push(text.bytes.count(byte => byte == '\n') + 1)
    } else {
      kept.push((area, age, rooms, zip, price))
    }

    text.add(written.join(comma))
  }

  reading = read(text)
  expect reading.sales == numbered(kept)
  expect reading.skipped.map(problem => problem.line) == cut_lines
}
