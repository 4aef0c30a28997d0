import csv
import random { Rng }
import unicode
import ./paste/cells { rows_of }
import ./sale { Age, Area, Price, Rooms }
import ./samples { Few, Sketch, export_rows, from_sketches, numbered }

// All that's read but the headers' own names, which have their own tests.
fn read_past_headers(text: Str) -> Reading { Reading { ..read(text), headers: [] } }

const usual_order: List<Column> = [:area, :age, :rooms, :neighborhood, :price]

test "columns are found by name, in any order, among others" {
  text = "Address\tList price\tSale Price ($)\tBeds\tNeighbourhood\tSq. Ft.\tAge (years)\r\n1 Elm St, Apt 2\t$1\t$412,000\t3\t Old Town \t1,450\t32\r\n"
  sold = numbered([(1_450, 32, 3, "Old Town", 412_000)])[0]
  expect read_past_headers(text) == Reading { sales: [Sale { ..sold, address: "1 Elm St, Apt 2" }] }
}

fn rate_refusal(label: Str, rate: Str) -> Text {
  "The first row has no column called “{label}”. “{rate}” was passed over as a rate. If it isn't one, rename it."
}

test "a rate is never taken for the price or the floor area" {
  rate = each("Price (per sq ft)", "Sale price ($/sq ft)", "Price (PSF)", "$/SqFt")
  expected = Reading { sales: numbered([(1_450, 32, 5, "Old Town", 412_000)]) }
  expect read_past_headers(
    "area,age,rooms,neighborhood,{rate},Price (total)\n1450,32,5,Old Town,284,412000"
  ) == expected
  expect read_past_headers(
    "area,age,rooms,neighborhood,Price (total),{rate}\n1450,32,5,Old Town,412000,284"
  ) == expected
  expect read("area,age,rooms,neighborhood,{rate}\n1450,32,5,Old Town,284") fails Unreadable {
    reason: rate_refusal("price", rate),
  }
}

test "a rate is a rate without a slash too" {
  expect read("$ Sq Ft,age,rooms,zip,price\n284,32,5,Mill,412000") fails Unreadable {
    reason: rate_refusal("floor area", "$ Sq Ft"),
  }

  expect read("area,age,rooms,zip,Price ($ sq ft)\n1450,32,5,Mill,284") fails Unreadable {
    reason: rate_refusal("price", "Price ($ sq ft)"),
  }
}

test "however a rate is written, its column has no say" {
  unit = each("Sq Ft", "SqFt", "sq. ft.", "square feet", "SF", "m²", "m2")
  per = each("/", " per ", " ", "")
  rate = each(
    "${per}{unit}",
    "{unit} ($)",
    "Price (${per}{unit})",
    "Sale price ({per}{unit})",
    "Price (PPSF)",
  )
  text = "{rate},Area (sq ft),age,rooms,zip,Price ($)\n284,1450,32,5,Mill,412000"
  expect read_past_headers(text) == Reading { sales: numbered([(1_450, 32, 5, "Mill", 412_000)]) }
}

fn unit_refusal(name: Str, label: Str, unit: Str, line: Int = 1) -> Text {
  "The header “{name}” on line {line} may give another unit, but the {label} has to be in {unit}. "
    + "Rename the column once its numbers are in {unit}."
}

test "a price in another unit is refused" {
  name = each("Price ($M)", "Price ($000)", "Price $000", "Price €", "Price (final)")
  reason = unit_refusal(name, "price", "dollars")
  expect read("area,age,rooms,neighborhood,{name}\n1450,12,5,Oak,0.85") fails Unreadable { reason }
}

test "a floor area or an age in another unit is refused" {
  expect read("Area (m²),age,rooms,neighborhood,price\n135,12,5,Oak,412000") fails Unreadable {
    reason: unit_refusal("Area (m²)", "floor area", "square feet"),
  }

  expect read("area,Age (months),rooms,neighborhood,price\n1450,12,5,Oak,412000") fails Unreadable {
    reason: unit_refusal("Age (months)", "age", "years"),
  }
}

test "the page's own units are taken, and other columns' headers aren't judged" {
  expect read_past_headers("""
    Floor area (Sq. Ft.),Age (yrs),Rooms (all),Zip (city/town),Sale_Price (USD),Lot (acres),List price ($000)
    1450,12,5,Oak,412000,0.2,425
    """)
    == Reading { sales: numbered([(1_450, 12, 5, "Oak", 412_000)]) }
}

test "the column with the best name is judged, though another would pass" {
  expect read(
    "Size (lot),area,age,rooms,neighborhood,price\n8000,1350,12,5,Oak,412000"
  ) fails Unreadable { reason: unit_refusal("Size (lot)", "floor area", "square feet") }
}

// Each has its usual place in a row, and the units that it may have.
table Measure | at: Size | title: Str   | units: Str {
  area        | 0        | "Floor area" | "sq ft,sf,ft²,square feet,total"
  age         | 1        | "Age"        | "years,yrs"
  price       | 4        | "Sale price" | "$,usd,dollars,total"
}

// The header may be the first row, or come under a title or under another table.
fn paste_under(name: Str, measure: Measure) -> Text {
  var names: List<Text> = ["area", "age", "rooms", "zip", "price"]
  above = each("", "Sales in\t2026\n", "{names.join("\t")}\n900\t1\t3\tFen\t5000\n")
  names[measure.at] = name
  "{above}{names.join("\t")}\n1450\t12\t5\tOak\t412000"
}

const harmless_marks = ["", "", "", " ", ".", "_", "-", ":", "*", ",", "–", "’", "\u{a0}"]

fn in_any_style(text: Str, edit rng: Rng) -> Text {
  var styled = ""
  for letter in text.chars {
    styled.push_char(if rng.below(2) == 0 { unicode.upper_char(letter) } else { letter })
    styled.add(harmless_marks[rng.below(harmless_marks.size)])
  }

  styled
}

test "wherever its header is, a column's own unit is taken in any style" (
  measure: Measure,
  seed: u16,
) {
  var rng = random.new(seed)
  units = measure.units.split(',').list() + [""]
  unit = in_any_style(units[rng.below(units.size)], edit rng)
  name = "{in_any_style(measure.title, edit rng)}({unit}){in_any_style(" ", edit rng)}"
  sold = read(paste_under(name, measure)).sales.last() else panic("there's a sale")
  expect figures(sold) == (1_450, 12, 5, 412_000)
}

const other_units = [
  "M", "k", "000", "2", "²", "€", "£", "¢", "%", "×10³", "万", "м", "㎡", "m²", "ft", "ft2",
  "acres", "months", "lot", "CAD",
]

test "wherever its header is, no number is taken from under another unit" {
  (measure, other) =
    (Measure.all[each(0..Measure.all.size)], other_units[each(0..other_units.size)])
  (title, own) = (measure.title, measure.units.cut(',').0)
  name = each(
    "{title} {other}",
    "{other} {title}",
    "{title} [{other}]",
    "{title} ({other})",
    "{title} ({own} {other})",
    "{title} ({own}) {other}",
    "{title} ({own}) ({other})",
    "{title} {other} ({own})",
  )
  expect read(paste_under(name, measure)) fails Unreadable { .. }
}

test "a unit counts only once, in its own column, and in brackets unless it's a dollar sign" {
  expect read(paste_under(each("Price $", "$ Price", "Price [$]"), :price)).sales.last()?.price
    == 412_000

  (name, measure) = each(
    ("Area ($)", Measure.area),
    ("Area $", Measure.area),
    ("Age (total)", Measure.age),
    ("Price (yrs)", Measure.price),
    ("Price $ (total)", Measure.price),
    ("Price () USD", Measure.price),
  )
  expect read(paste_under(name, measure)) fails Unreadable { .. }
}

test "a unit that's cut at its comma is refused" {
  expect read("area,age,rooms,zip,Price ($,000)\n1450,12,5,Oak,412") fails Unreadable {
    reason: unit_refusal("Price ($", "price", "dollars"),
  }
}

test "a later header with another unit is named by its line" {
  text = "area,age,rooms,zip,price\n900,1,3,Fen,5000\narea,age,rooms,zip,Price ($M)\n900,1,3,Fen,2"
  expect read(text) fails Unreadable {
    reason: unit_refusal("Price ($M)", "price", "dollars", line: 3),
  }
}

test "two columns with one name stop everything" {
  (name, label) = each(
    ("Area", "floor area"),
    ("Age", "age"),
    ("Rooms", "rooms"),
    ("Neighborhood", "neighborhood"),
    ("Price", "price"),
  )
  expect read("Area,Age,Rooms,Neighborhood,Price,{name} (old)\n9,9,9,9,9,9") fails Unreadable {
    reason: "Both “{name}” and “{name} (old)” could be the {label}. Rename or remove one of them.",
  }
}

test "of columns with different names the better is used, and that's said" {
  text = "Beds,Price,Rooms,Sale price,Bedrooms,Area,Age,Zip (city/town)\n2,430000,5,412000,3,1450,32,Mill"
  expect read_past_headers(text) == Reading {
    sales: numbered([(1_450, 32, 5, "Mill", 412_000)]),
    choices: [
      "The rooms column is “Rooms”, and not “Bedrooms” or “Beds”.",
      "The price column is “Sale price”, and not “Price”.",
    ],
  }
}

test "rows with no header are area, age, rooms, neighborhood and price" {
  separator = each(",", ", ", ";", "\t")
  text = "1450,32,3,Old Town,412000\n\n,,,,\n900,0,2,02139,250k".replace(",", separator)
  expected = numbered([(1_450, 32, 3, "Old Town", 412_000), (900, 0, 2, "02139", 250_000)])
  expect read(text) == Reading { sales: expected, assumed: usual_order }
}

test "the commas in a neighborhood aren't taken for separators" {
  expect read("1450\t32\t5\ta,b,c,d,e,f,g\t412,000\n1,450\t32\t5\tMill\t412,000").sales
    == numbered([(1_450, 32, 5, "a,b,c,d,e,f,g", 412_000), (1_450, 32, 5, "Mill", 412_000)])
}

test "a bad row is skipped, with its line and the reason" {
  reading = read("""
    area,age,rooms,neighborhood,price
    1450,32,3,Mill,412,000

    1450,1985,3,Mill,412000
    1450,32,three,Mill,412000
    1450,32,3,,412000
    1450,32,3,Mill
    1450,32,3,Mill,0
    1450,32,3,Mill,99999999999999999999999
    1450,32,3,Mill,"412,000"
    """)
  expect reading.sales == numbered([(1_450, 32, 3, "Mill", 412_000)])
  expect reading.skipped.map(problem => "{problem.line}: {problem.reason}") == [
    "2: It has 6 cells, and should have 5. Put quotes around any cell that has a comma.",
    "4: The age should be from 0 to 1,000 years.",
    "5: Its rooms, “three”, can't be read as a number.",
    "6: It has no neighborhood.",
    "7: It has no price.",
    "8: The price should be from $1 to $999,999,999.",
    "9: Its price, “99999999999999999999999”, can't be read as a number.",
  ]
}

test "quotes are advised just where they would mend the row" {
  separator = each(",", "\t", ";", "|")
  (at, with_comma) = each((0, "1,450"), (3, "Mill, East"), (4, "412,000"))
  var cells: List<Text> = ["1450", "32", "3", "Mill", "412000"]
  cells[at] = with_comma
  header = "area,age,rooms,zip,price\n".replace(",", separator)
  if separator == "," {
    expect read(header + cells.join(",")).skipped.map(problem => problem.reason)
      == ["It has 6 cells, and should have 5. Put quotes around any cell that has a comma."]
    cells[at] = "\"{cells[at]}\""
  } else {
    expect read(header + (cells + ["extra"]).join(separator)).skipped.map(problem => problem.reason)
      == ["It has 6 cells, and should have 5."]
  }

  expect read(header + cells.join(separator)).sales.size == 1
}

test "a price that's cut at its comma is skipped, even if there's a column to spare" {
  (others, row) = each(
    ("price,notes", "412,000"),
    ("price,", "$412,500.00"),
    ("price,notes,agent", "1,412,000"),
    ("list price,price,notes", "420,500,412000"),
  )
  reading = read("area,age,rooms,neighborhood,{others}\n1450,32,5,Old Town,{row}")
  expect reading.sales.is_empty() and reading.skipped.size == 1
}

test "the reason names the number that may have been cut" {
  reading =
    read("neighborhood,rooms,age,area,price,notes\nMill,5,32,1,450,412000\nMill,5,32,1450,412,000")
  expect reading.skipped.map(problem => problem.reason) == [
    "“1,450” may be one number. If so, put quotes around it.",
    "“412,000” may be one number. If so, put quotes around it.",
  ]
}

test "numbers that only happen to be side by side are read" {
  expect read_past_headers(
    "rooms,baths,area,age,neighborhood,price,lot\n5,2,950,102,Mill,412000,500"
  ) == Reading { sales: numbered([(950, 102, 5, "Mill", 412_000)]) }

  // Here a comma can't have cut anything, or there's no cell to spare.
  text = each(
    "area\tage\trooms\tneighborhood\tprice\tlot\n950\t102\t5\tMill\t412\t500",
    "price,area,age,rooms,neighborhood\n412,950,102,5,Mill",
  )
  expect read_past_headers(text) == Reading { sales: numbered([(950, 102, 5, "Mill", 412)]) }
}

test "a price in quotes isn't joined to the number after it" {
  (column, first, second) = each(("$/SqFt", 284, 376), ("DOM", 120, 12))
  reading = read_past_headers("""
    Sq Ft,Age,Beds,Neighborhood,Sale Price,{column}
    1450,32,3,Old Town,"$412,000",{first}
    2100,8,4,Lakeside,"$789,500",{second}
    """)
  expect reading == Reading {
    sales: numbered([(1_450, 32, 3, "Old Town", 412_000), (2_100, 8, 4, "Lakeside", 789_500)]),
  }
}

test "a price in quotes isn't joined to the number before it" {
  reading = read_past_headers("""
    Neighborhood,Sq Ft,Age,Beds,Baths,Sale Price,Notes
    Old Town,"1,450",32,3,2,"412,000",as is
    """)
  expect reading == Reading { sales: numbered([(1_450, 32, 3, "Old Town", 412_000)]) }
}

test "a price in quotes isn't joined to the floor area" {
  reading = read_past_headers("""
    Neighborhood,Sale Price,Sq Ft,Beds,Age,Notes
    Old Town,"412,000",950,2,40,as is
    """)
  expect reading == Reading { sales: numbered([(950, 40, 2, "Old Town", 412_000)]) }
}

test "quotes say where a price ends, even if they have no comma in them" {
  cells = each(`"412",120`, `412,"120"`, ` "412" , 120`)
  expect read_past_headers("area,age,rooms,neighborhood,price,notes\n1450,32,5,Old Town,{cells}")
    == Reading { sales: numbered([(1_450, 32, 5, "Old Town", 412)]) }
}

test "two cells without quotes may be one number, whatever quotes the others have" {
  reading = read_past_headers("""
    area,age,rooms,neighborhood,price,notes
    1450,32,5,Old Town,412,000
    "1,450",32,5,"Old Town",412,000
    """)
  reason = "“412,000” may be one number. If so, put quotes around it."
  expect reading == Reading { skipped: [Problem { line: 2, reason }, Problem { line: 3, reason }] }
}

test "a number with a bare comma is never misread, in any order of columns" (
  area: Area,
  price: Price,
  order: u16,
  spare_columns: Few,
) {
  // A neighborhood that's a number can't give away that the cells have moved along.
  var cells = [
    ("area", if order % 2 == 0 { area.with_commas() } else { "{area}" }),
    ("age", "32"),
    ("rooms", "5"),
    ("zip", "60"),
    ("price", if order % 3 == 0 { "{price}" } else { price.with_commas() }),
  ]
  var rng = random.new(order)
  rng.shuffle(edit cells)

  header = cells.map(cell => cell.0).join(",") + ",notes".repeat(spare_columns - 1)
  reading = read("{header}\n{cells.map(cell => cell.1).join(",")}")
  is_cut = cells.any(cell => cell.1.has(','))
  expect reading.sales == if is_cut { [] } else { numbered([(area, 32, 5, "60", price)]) }
}

// Many of these could pass for the start or the end of a number, and some have quotes of their own.
const unused_cells = [
  "2", "12", "284", "000", "$284", "284.50", "120k", "5,200", "$420,500", "", "as is", "\"",
  "\"2\",000", "two\r\nlines",
]

// A cell has quotes if it needs them, and now and then if it doesn't. Three digits could be the end
// of a number, so either they or the cell before them has quotes.
fn with_some_quotes(cells: [Text], edit rng: Rng) -> List<Text> {
  var has_quotes = List<Bool>()
  for at, cell in cells {
    has_quotes.push(cell.bytes.any(byte => byte is ',' | '"' | '\n') or rng.below(4) == 0)
    digits = cell.bytes.find_where(byte => not byte.is_digit()) else cell.size
    if digits == 3 and at > 0 and not has_quotes[at - 1] and not has_quotes[at] {
      has_quotes[at - rng.below(2)] = true
    }
  }

  List.filled_by(cells.size, at => {
    if has_quotes[at] { "\"{cells[at].replace("\"", "\"\"")}\"" } else { cells[at] }
  })
}

test "in any layout, a CSV file loses just the rows with a bare comma in a price or an area" (
  drawn: List<(Area, Age, Rooms, Price)>,
  unused_columns: Few,
  seed: u16,
) {
  (start, comma, line_end) = each(("", ",", "\n"), ("\u{feff}", ",", "\r\n"), ("", " , ", "\n\n"))
  var rng = random.new(seed), columns: List<Text> = ["area", "age", "rooms", "zip", "price"]
  columns.grow_by(unused_columns - 1, "other")
  rng.shuffle(edit columns)

  // The rows leave off the notes, so counting their cells doesn't show a cut.
  var text = start + with_some_quotes(columns + ["notes"], edit rng).join(comma)
  var kept = List<(Area, Age, Rooms, Str, Price)>(), cut_lines = List<Int>()
  for (area, age, rooms, price) in drawn {
    zip = ["Old Town", "606", "\"Old\" Mill", "\"Mill\""][rng.below(4)]
    cells = columns.map(column => match column {
      "area" => if rng.below(2) == 0 { area.with_commas() } else { "{area}" }
      "age" => "{age}"
      "rooms" => "{rooms}"
      "zip" => Text(zip)
      "price" => "{["", "$"][rng.below(2)]}{price.with_commas()}"
      else => Text(unused_cells[rng.below(unused_cells.size)])
    })

    var written = with_some_quotes(cells, edit rng)
    text.add(line_end)
    at = rng.below(columns.size)
    if columns[at] is "area" | "price" and cells[at].has(',') {
      written[at] = cells[at]
      cut_lines.push(text.bytes.count(byte => byte == '\n') + 1)
    } else {
      kept.push((area, age, rooms, zip, price))
    }

    text.add(written.join(comma))
  }

  reading = read(text)
  expect reading.sales == numbered(kept)
  expect reading.skipped.map(problem => problem.line) == cut_lines
}

test "a neighborhood is kept as it was typed, and fractions are rounded and counted" {
  expect read("85.5,3,2,Côte,100\n90,3,2.0,CÔTE,100.25") == Reading {
    sales: numbered([(86, 3, 2, "Côte", 100), (90, 3, 2, "CÔTE", 100)]),
    rounded: 1,
    assumed: usual_order,
  }
}

test "a missing column, an open quote or too many sales stops everything" {
  expect read("area,year built,rooms,neighborhood,price") fails Unreadable {
    reason: "The first row has no column called “age”. Add an age column, or a sale date to go with the year built.",
  }

  expect read("1,2,3,\"Mill,5\n1,2,3,Mill,5") fails Unreadable { .. }
  expect read("1,2,3,Mill,5\n".repeat(most_sales)).sales.size == most_sales
  expect read("1,2,3,Mill,5\n".repeat(most_sales + 1)) fails Unreadable { .. }
  expect read(" \n") == Reading {}
}

test "two stray quotes don't hide the sales between them" {
  (first, last) = each(
    // These are ditto marks, in the notes and then for the neighborhood.
    ("Mill\t\"", "Park\t\""),
    ("\"\tas is", "\"\tas is"),
    ("Mill\t\"Must see", "Park\tdoors are 36\""),
  )
  text = "area\tage\trooms\tneighborhood\tnotes\tprice\n"
    + "1000\t10\t3\t{first}\t100000\n1100\t20\t4\tFen\t\t200000\n1200\t30\t5\t{last}\t300000"
  expect read(text) fails Unreadable {
    reason: "A quote in the row on line 2 runs on over several lines, and hides a sale. Remove that quote.",
  }
}

// Gives each sale's cells in the order of the columns, with "ok" in any column that isn't used.
fn cells_under(columns: [Text], sold: Sale) -> List<Text> {
  columns.map(column => match column {
    "area" => "{sold.home.area}"
    "age" => "{sold.home.age}"
    "rooms" => "{sold.home.rooms}"
    "zip" => sold.home.neighborhood
    "price" => "{sold.price}"
    else => "ok"
  })
}

fn shuffled_columns(unused: [Text], edit rng: Rng) -> List<Text> {
  var columns: List<Text> = ["area", "age", "rooms", "zip", "price"]
  columns.extend(unused)
  rng.shuffle(edit columns)
  columns
}

fn figures(sold: Sale) -> (Int, Int, Int, Int) {
  (sold.home.area, sold.home.age, sold.home.rooms, sold.price)
}

test "whatever stray quotes its words have, a paste gives every sale or is refused" (
  sketches: List<Sketch>,
  seed: u16,
) {
  (separator, line_end) = each(("\t", "\n"), (",", "\r\n"), (";", "\r"))
  var rng = random.new(seed)
  (sales, columns) = (from_sketches(sketches), shuffled_columns(["notes", "agent"], edit rng))
  var lines: List<Text> = [columns.join(separator)]
  for sold in sales {
    var cells = cells_under(columns, sold)
    at = rng.below(columns.size)
    if columns[at] is "zip" | "notes" | "agent" {
      cells[at] = ["\"", "\"Must see", "36\""][rng.below(3)]
    }

    lines.push(cells.join(separator))
  }

  text = lines.join(line_end)
  reading = read(text) catch _ {
    expect text.has('"')
    return
  }

  expect reading.sales.map(figures) == sales.map(figures) and reading.skipped.is_empty()
}

test "rows aren't read by the wrong header" {
  above = each(
    "Sales in,2026",
    "area,age,rooms,zip,price\n1000,40,3,Mill,100000",
    "1000,40,3,Mill,100000",
  )
  header = each("area,rooms,age,zip,price", "Sq Ft,Beds,Baths,Zip,Price")
  expect read("{above}\n{header}\n1100,4,2,Park,200000") fails Unreadable {
    reason: "Line {above.lines().size + 1} is a header, and its columns differ from those above it. Paste one table, with its header in the first row.",
  }
}

test "tables that are pasted together are read if their columns agree, and otherwise refused" (
  tables: List<(List<Sketch>, Bool)>,
  seed: u16,
) {
  (separator, has_title) = (each("\t", ","), each(false, true))
  var rng = random.new(seed), lines = List<Text>(), sales = List<Sale>()
  var orders = List<List<Text>>()

  // A title leaves the paste with no header, so it's taken to have the usual columns.
  if has_title {
    lines.push("Sales in{separator}2026")
    orders.push(["area", "age", "rooms", "zip", "price"])
  }

  for (sketches, is_like_first) in tables {
    columns = if is_like_first and orders.size > 0 {
      copy orders[0]
    } else {
      shuffled_columns([], edit rng)
    }

    lines.push(columns.join(separator))
    for sold in from_sketches(sketches) {
      lines.push(cells_under(columns, sold).join(separator))
      sales.push(Sale { ..sold, id: sales.size + 1 })
    }

    orders.push(columns)
  }

  if orders.all(columns => columns == orders[0]) {
    expect read(lines.join("\n")).sales == sales
  } else {
    expect read(lines.join("\n")) fails Unreadable { .. }
  }
}

test "a row whose cells have their units isn't taken for a header" {
  reading = read("900,1,3,Mill,5000\n1450 sq ft,32 years old,3 beds,District 5,call")
  expect reading.sales.size == 1 and reading.skipped.map(problem => problem.line) == [2]
}

// Each row is given with the line that it starts on.
fn repeats_among(rows: [(Int, Text)]) -> List<Repeat> {
  rows.filter_map(((line, text)) => {
    (first_line, _) = try rows.first_where(other => other.0 < line and other.1 == text)
    Repeat { line, first_line }
  })
}

const note_pieces = ["\n", "\r\n", "down $5,500, as is", "3 beds, 2 baths", "36\"", "1450", "\t"]

test "a note in quotes may have any number of lines" (sketches: List<Sketch>, seed: u16) {
  separator = each("\t", ",")
  var rng = random.new(seed)
  columns = shuffled_columns(["notes", "lot", "tax", "days", "baths", "fee"], edit rng)
  sales = from_sketches(sketches)
  var lines: List<Text> = [columns.join(separator)], written = List<(Int, Text)>()
  for sold in sales {
    var note = "Note"
    for _ in 0..rng.below(6) { note.add(" {note_pieces[rng.below(note_pieces.size)]}") }

    // With numbers in the other columns, what follows the note looks much like a sale.
    var cells = cells_under(columns, sold).map(cell => cell.replace("ok", "12"))
    written.push((lines.join("\n").lines().size + 1, cells.join(separator) + note.trim()))
    cells[columns.find("notes") else panic("there are notes")] = "\"{note.replace("\"", "\"\"")}\""
    lines.push(cells.join(separator))
  }

  expect read_past_headers(lines.join("\n")) == Reading { sales, repeats: repeats_among(written) }
}

test "sales that are written out read back the same" (sketches: List<Sketch>) {
  sales = from_sketches(sketches)
  lines = sales.map(
    sold => "\"{sold.price.with_commas()}\",{sold.home.neighborhood},{sold.home.rooms},{sold.home.age},{sold.home.area}\n"
  )
  repeats = repeats_among(List.filled_by(lines.size, i => (i + 2, lines[i])))
  expect read_past_headers("price,neighborhood,rooms,age,area\n" + lines.join(""))
    == Reading { sales, repeats }
}

const csv_pieces = ["\"", "\"\"", "\"4\"", ",", "4", " ", "\n", "\r", "\u{feff}"]

test "noting which cells have quotes doesn't change how any text is cut" (picks: List<u8>) {
  text = picks.map(pick => csv_pieces[pick % csv_pieces.size]).join("")
  lenient = csv.Leniency { quotes: :allow_stray, trim_around_quotes: true }
  plain = csv.rows(csv.repair(text, ',', lenient), ',') catch problem {
    reason = "Line {problem.line} can't be read: {problem.kind.message()}."
    expect rows_of(text, ',') fails Unreadable { reason }
    return
  }

  trimmed = plain.map(cells => cells.map(cell => Text(unicode.trim(cell))))
  expect rows_of(text, ',').map(row => row.cells.map(cell => cell.text))
    == trimmed.filter(cells => cells.any(cell => not cell.is_empty()))
}

test "no text makes it panic" (text: Text) {
  _ = read(text) catch _ { return }
}

fn dates(reading: Reading) -> List<Text> {
  reading.sales.map(sold => sold.date.map(date => "{date}") else "undated")
}

test "the date and the address come from the columns with the best names" {
  (names, label) = each(
    (
      [
        "Sale date", "Close Date", "SOLD_DATE", "Date sold", "Closing Date", "Closed Date",
        "Date (m/d/y)",
      ][..],
      "date",
    ),
    (["Address", "Street address"][..], "address"),
  )
  for best in 0..names.size {
    // The best name is the last, and its column is the only one with that month.
    rivals = names[best..].reversed()
    cells = List.filled_by(rivals.size, i => "{rivals.size - i}/4/26")
    reading =
      read("area,age,rooms,zip,price,{rivals.join(",")}\n900,1,3,Fen,5000,{cells.join(",")}")
    expect dates(reading) == [if label == "date" { "2026-01-04" } else { "undated" }]
    expect reading.sales[0].address == if label == "address" { "1/4/26" } else { "" }
    expect reading.has_dates == (label == "date") and reading.undated.is_empty()

    others = names[best + 1..].map(name => "“{name}”").join(" or ")
    expect reading.choices
      == if rivals.size == 1 {
        []
      } else {
        ["The {label} column is “{names[best]}”, and not {others}."]
      }
  }
}

test "of two optional columns with one name the leftmost is used, and that's said" {
  reading = read("""
    Date,Address 1,Address 2,area,age,rooms,zip,price,Date
    3/4/26,1 Elm,Apt 2,900,1,3,Fen,5000,5/6/26
    """)
  expect dates(reading) == ["2026-03-04"] and reading.sales[0].address == "1 Elm"
  expect reading.choices == [
    "The date column is the leftmost “Date”, and not “Date”.",
    "The address column is the leftmost “Address 1”, and not “Address 2”.",
  ]
}

test "a sale with no real date is kept and listed, and a row that's left out isn't listed twice" {
  reading = read("""
    area,age,rooms,zip,price,date
    900,1,3,Fen,5000,2026-02-29
    900,1,3,Fen,,soon
    900,1,3,Fen,6000,3/4/26

    900,1,3,Fen,7000
    """)
  expect dates(reading) == ["undated", "2026-03-04", "undated"] and reading.undated == [2, 6]
  expect reading.skipped.map(problem => problem.line) == [3]
}

test "in tables that are pasted together, each sale's date and address go by its own header" {
  reading = read("""
    area,age,rooms,zip,price,Sale date,List date,Address
    900,1,3,Fen,5000,3/4/26,1/1/26,1 Elm
    area,age,rooms,zip,price,Address,List date,Sale date
    900,1,3,Fen,6000,2 Elm,1/1/26,5/6/26
    area,age,rooms,zip,price,List date,Notes,Agent
    900,1,3,Fen,7000,1/1/26,as is,Ada
    """)
  expect dates(reading) == ["2026-03-04", "2026-05-06", "undated"] and reading.undated == [6]
  expect reading.sales.map(sold => sold.address) == ["1 Elm", "2 Elm", ""]
}

// These could look like a header, a date, an address or a piece of a number.
const optional_cells = [
  "3/4/26", "2026-02-30", "", "12", "000", "1 Elm", "Date", "Address", "Built",
]

test "naming the optional columns changes nothing about which rows are sales, or their figures" (
  tables: List<List<Sketch>>,
  seed: u16,
) {
  var rng = random.new(seed), lines = List<Text>()
  var columns = shuffled_columns(["#1", "#2", "#3", "#4"], edit rng)
  for sketches in tables {
    lines.push(columns.join(","))
    for sold in from_sketches(sketches) {
      var cells = cells_under(columns, sold)
      for edit cell in cells {
        if cell == "ok" or rng.below(12) == 0 {
          cell = optional_cells[rng.below(optional_cells.size)]
        }
      }

      lines.push(cells[..cells.size - rng.below(2)].join(","))
    }

    // The next table has two of its optional columns the other way round.
    columns.swap(
      columns.find("#1") else panic("it's there"),
      columns.find("#2") else panic("it's there"),
    )
  }

  unnamed = lines.join("\n")
  named = unnamed.replace("#1", "Date").replace("#2", "Address").replace("#3", "Year built")
  (before, after) = (read(unnamed), read(named.replace("#4", each("Date", "Subdivision"))))
  expect after.sales.map(sold => Sale { ..sold, date: none, address: "" }) == before.sales
  expect after.skipped.map(problem => problem.line) == before.skipped.map(problem => problem.line)
}

test "a row of optional columns' names is only left out" {
  reading = read("area,age,rooms,zip,price\nDate,Address,Built,Subdivision,Beds\n900,1,3,Fen,5000")
  expect reading.sales.size == 1 and reading.skipped.map(problem => problem.line) == [2]
}

test "with no age column, the age is the sale's year minus the year built" {
  reading = read_past_headers(export_rows.replace(",", each(",", "\t")))
  expect reading.sales.map(sold => sold.home.age) == [35, 35, 36, 0, 26, 26]
  expect dates(reading)
    == ["2025-01-15", "2025-07-01", "2026-12-05", "2026-01-31", "2026-07-20", "2026-10-02"]
  expect reading.sales.all(sold => sold.home.neighborhood == "Oak")
  expect reading == Reading { sales: reading.sales, has_dates: true }
}

test "an age column wins over the year built, even where its cell is empty" {
  reading = read("""
    date,area,age,Year Built,rooms,zip,price
    2026-12-01,1450,12,1950,5,Oak,100100
    x,1450,12,2090.5,5,Oak,100100
    2026-12-01,1450,,1950,5,Oak,100100
    """)
  expect reading.sales.map(sold => sold.home.age) == [12, 12] and reading.rounded == 0
  expect reading.skipped == [Problem { line: 4, reason: "It has no age." }]
}

test "a row that gives no permitted age is left out and listed" {
  rows = [
    ("2026-07-20", "2028"), ("2026-07-20", "0"), ("", "2000"), ("20/7/2026", "2000"),
    ("2026-07-20", ""), ("2026-07-20", "old"), ("2026-07-20", "1025"), ("2026-07-20", "1026"),
  ].map(((date, built)) => "A7,7 Elm St,{date},420000,2100,{built},3,Oak")
  reading = read("{export_rows.lines()[0]}\n{rows.join("\n")}")
  expect reading.sales.map(sold => sold.home.age) == [1_000] and reading.undated.is_empty()
  expect reading.skipped.map(problem => "{problem.line}: {problem.reason}") == [
    "2: It was built in 2028 and sold in 2026, but the age should be from 0 to 1,000 years.",
    "3: It was built in 0 and sold in 2026, but the age should be from 0 to 1,000 years.",
    "4: It has no date.",
    "5: Its date, “20/7/2026”, can't be read as a day from 1971 to 2068, so its age isn't known.",
    "6: It has no year built.",
    "7: Its year built, “old”, can't be read as a number.",
    "8: It was built in 1025 and sold in 2026, but the age should be from 0 to 1,000 years.",
  ]
}

test "with no way to tell an age, the paste is refused and what's needed is said" {
  (removed, instead) = each(
    ([2][..], "a sale date to go with the year built"),
    ([5][..], "a year built to go with the sale date"),
    ([5, 2][..], "a sale date and a year built"),
  )
  separator = each(",", "\t")
  lines = export_rows.lines().map(line => {
    var cells = line.split(',').list()
    for at in removed { _ = cells.remove(at) }
    cells.join(separator)
  })

  expect read(lines.join("\n")) fails Unreadable {
    reason: "The first row has no column called “age”. Add an age column, or {instead}.",
  }
}

test "the year built and the neighborhood go by their best names" {
  reading = read("""
    Built,Subdivision,Year built,Year built,date,area,rooms,Zip,price
    1900,Oak,2000,1950,3/4/26,900,3,02139,5000
    """)
  expect reading.sales.map(sold => (sold.home.age, sold.home.neighborhood)) == [(26, "02139")]
  expect reading.choices == [
    "The neighborhood column is “Zip”, and not “Subdivision”.",
    "The year built column is the leftmost “Year built”, and not “Year built” or “Built”.",
  ]
}

test "a later header has to agree on the columns that an age comes from" {
  header = export_rows.lines()[0]
  expect read("{export_rows}\n{export_rows}").sales.size == 12

  later = each(
    header.replace("Address,Close Date", "Close Date,Address"),
    header.replace("Year Built", "Age"),
    header.replace("MLS #", "Age"),
    "Close Date,Year Built,Amount,GLA,Beds",
  )
  expect read("{export_rows}\n{later}") fails Unreadable {
    reason: "Line 8 is a header, and its columns differ from those above it. Paste one table, with its header in the first row.",
  }
}

test "a price that's cut at its comma is skipped where the age is worked out too" {
  reading = read("date,built,area,rooms,zip,price,notes\n3/4/26,2000,900,3,Fen,412,000")
  expect reading.sales.is_empty() and reading.skipped.size == 1
}

test "a later header that has Subdivision is judged for its units like any other" {
  text = "area,age,rooms,zip,price\n900,1,3,Fen,5000\narea,Age 2026,rooms,Subdivision,Price $000"
  expect read(text) fails Unreadable { reason: unit_refusal("Age 2026", "age", "years", line: 3) }
}

test "a listing service's names rank just above the plain ones" {
  reading = read("""
    Size,Total SqFt,GrLivArea,age,rooms,zip,Price,Closed Price,Closing Price,Sales Price,Sold for
    1,2,3,20,3,Oak,4,5,6,7,8
    """)
  expect reading.sales == numbered([(3, 20, 3, "Oak", 8)])
  expect reading.choices == [
    "The floor area column is “GrLivArea”, and not “Total SqFt” or “Size”.",
    "The price column is “Sold for”, and not “Sales Price” or “Closing Price” or “Closed Price” or “Price”.",
  ]
}

test "a listing service's names make a later row a header" {
  above = "area,age,rooms,neighborhood,price\n1000,20,3,Oak,200000"
  expect read("{above}\nTotal SqFt,Age,Beds,Subdivision,Closed Price\n2000,35,4,Elm,400000").sales
    == numbered([(1_000, 20, 3, "Oak", 200_000), (2_000, 35, 4, "Elm", 400_000)])
  expect read("{above}\nTotal SqFt,Beds,Age,Subdivision,Closed Price") fails Unreadable {
    reason: "Line 3 is a header, and its columns differ from those above it. Paste one table, with its header in the first row.",
  }

  expect read("{above}\nTotal SqFt,Age,Beds,Subdivision,Sales Price ($000)") fails Unreadable {
    reason: unit_refusal("Sales Price ($000)", "price", "dollars", line: 3),
  }
}

test "a listing service's names are judged for their units" {
  (name, label, unit) = each(
    ("Sales Price ($000)", "price", "dollars"),
    ("Closing Price ($M)", "price", "dollars"),
    ("Closed Price €", "price", "dollars"),
    ("Total SqFt (lot)", "floor area", "square feet"),
  )
  expect read("area,age,rooms,zip,price,{name}\n12,20,3,Oak,250000,200") fails Unreadable {
    reason: unit_refusal(name, label, unit),
  }
}

test "a refusal for a missing column names the header that was passed over as a rate" {
  expect read(
    "area,age,rooms,neighborhood,Price (w/o fees)\n1000,20,3,Oak,200000"
  ) fails Unreadable { reason: rate_refusal("price", "Price (w/o fees)") }
}

test "whichever column is missing, the refusal names just the headers that were passed over as rates" (
  seed: u16,
) {
  var rng = random.new(seed), passed_over = List<Text>()
  var names: List<Text> = ["Sq Ft", "Age", "Beds", "Sales Price"]
  for i, edit name in names {
    if i == seed % 4 or rng.below(3) == 0 {
      name = "{name} {["(w/o extras)", "(per unit)", "(PSF)"][rng.below(3)]}"
      passed_over.push(name)
    }
  }

  // These have a slash too, but none was passed over for it.
  names.extend(["Zip (city/town)", "Date (m/d/y)", "A/C"])
  rng.shuffle(edit names)
  _ = read(names.join(each(",", "\t"))) catch refusal {
    for name in names {
      expect refusal.reason.contains("“{name}”") == passed_over.has(name)
    }

    return
  }

  panic("a column is missing")
}

test "a header is named again only if it differs from the one above, and a blank cell isn't listed" {
  (first, other) = ("area,age,rooms,zip,price,Date,,Notes", "area,age,rooms,zip,price,Notes,,Date")
  headers = read([first, first, other, other, first].join("\n")).headers
  expect headers.map(header => header.line) == [1, 3, 5]
  expect headers.filter_map(header => header.format.position(:date)) == [5, 7, 5]
  expect headers.all(header => header.unused() == ["Notes"])
}

test "an age isn't worked out from a placeholder date" {
  reading = read("""
    date,area,year built,rooms,neighborhood,price
    2026-01-20,1000,2006,3,Oak,214000
    1/1/1900,1000,1890,3,Oak,205000
    """)
  expect reading.sales.map(sold => sold.home.age) == [20]
  expect reading.skipped.map(problem => "{problem.line}: {problem.reason}") == [
    "3: Its date, “1/1/1900”, can't be read as a day from 1971 to 2068, so its age isn't known.",
  ]
}

test "in every year and form, a date that's out of range is just like one that can't be read" {
  header = each("date,age,area,rooms,zip,price", "date,built,area,rooms,zip,price")
  for year in List.filled_by(220, i => 1_890 + i) + [0, 1, 1_601, 1_753, 9_999] {
    var cells: List<Text> = ["{year.zero_pad(4)}-01-01 00:00", "12/31/{year.zero_pad(4)}"]
    if 1_969 <= year <= 2_068 { cells.push("1/1/{(year % 100).zero_pad(2)}") }

    rest = "{if header.contains("built") { year } else { 5 }},900,3,Fen,5000"
    unread = read("{header}\nsoon,{rest}")
    for cell in cells {
      reading = read("{header}\n{cell},{rest}")
      if 1_971 <= year <= 2_068 {
        expect reading.sales.map(sold => sold.date?.year) == [year]
      } else {
        expect reading.sales == unread.sales and reading.undated == unread.undated
        expect reading.skipped.size == unread.skipped.size
      }
    }
  }
}

// These are all of Unicode's white space.
const spaces = [
  " ", "\t", "\n", "\r", "\u{b}", "\u{c}", "\u{85}", "\u{a0}", "\u{1680}", "\u{2000}", "\u{2001}",
  "\u{2002}", "\u{2003}", "\u{2004}", "\u{2005}", "\u{2006}", "\u{2007}", "\u{2008}", "\u{2009}",
  "\u{200a}", "\u{2028}", "\u{2029}", "\u{202f}", "\u{205f}", "\u{3000}",
]

fn with_any_spaces(name: Str, edit rng: Rng) -> Text {
  var spaced = ""
  for word in name.split(' ') {
    spaced.add(word)
    for _ in 0..=rng.below(3) { spaced.add(spaces[rng.below(spaces.size)]) }
  }

  spaced
}

// The tree, the form and the change from the sales all get their names from these sales.
test "however its words are spaced, a neighborhood is read with one plain space between them" (
  picks: List<Few>,
  seed: u16,
) {
  separator = each(",", "\t")
  var rng = random.new(seed), text = "area,age,rooms,zip,price".replace(",", separator)
  names = picks.map(
    pick => ["Old Town", "OldTown", "old town", "Côte des Neiges", "Ward 1 2", "Ward 12"][pick - 1]
  )
  for name in names {
    text.add(
      "\n" + ["900", "1", "3", "\"{with_any_spaces(name, edit rng)}\"", "5000"].join(separator)
    )
  }

  expect read(text).sales.map(sold => sold.home.neighborhood) == names.map(name => Text(name))
}

test "rows that differ in the spaces inside a name aren't repeats" {
  expect read("9,1,3,Old Town,5\n9,1,3,Old  Town,5\n9,1,3,Old  Town,5").repeats
    == [Repeat { line: 3, first_line: 2 }]
}
