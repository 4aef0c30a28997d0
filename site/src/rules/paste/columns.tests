import random
import ../pasted { Reading, read }
import ../sale { Sale }
import ../samples { Sketch, from_sketches, numbered }
import ./cells { Unreadable }
import ./helpers { cells_under, dates, read_past_headers, shuffled_columns }

test "columns are found by name, in any order, among others" {
  text = "Address\tList price\tSale Price ($)\tBeds\tNeighbourhood\tSq. Ft.\tAge (years)\r\n1 Elm St, Apt 2\t$1\t$412,000\t3\t Old Town \t1,450\t32\r\n"
  sold = numbered([(1_450, 32, 3, "Old Town", 412_000)])[0]
  expect read_past_headers(text) == Reading { sales: [Sale { ..sold, address: "1 Elm St, Apt 2" }] }
}

test "of columns with different names the better is used, and that's said" {
  text = "Beds,Price,Rooms,Sale price,Bedrooms,Area,Age,Zip (city/town)\n2,430000,5,412000,3,1450,32,Mill"
  expect read_past_headers(text) == Reading {
    sales: numbered([(1_450, 32, 5, "Mill", 412_000)]),
    choices: [
      "The rooms column is “Rooms”, and not “Bedrooms” or “Beds”.",
      "The price column is “Sale price”, and not “Price”.",
    ],
  }
}

test "two columns with one name stop everything" {
  (name, label) = each(
    ("Area", "floor area"),
    ("Age", "age"),
    ("Rooms", "rooms"),
    ("Neighborhood", "neighborhood"),
    ("Price", "price"),
  )
  expect read("Area,Age,Rooms,Neighborhood,Price,{name} (old)\n9,9,9,9,9,9") fails Unreadable {
    reason: "Both “{name}” and “{name} (old)” could be the {label}. Rename or remove one of them.",
  }
}

test "a listing service's names rank just above the plain ones" {
  reading = read("""
    Size,Total SqFt,GrLivArea,age,rooms,zip,Price,Closed Price,Closing Price,Sales Price,Sold for
    1,2,3,20,3,Oak,4,5,6,7,8
    """)
  expect reading.sales == numbered([(3, 20, 3, "Oak", 8)])
  expect reading.choices == [
    "The floor area column is “GrLivArea”, and not “Total SqFt” or “Size”.",
    "The price column is “Sold for”, and not “Sales Price” or “Closing Price” or “Closed Price” or “Price”.",
  ]
}

test "the date and the address come from the columns with the best names" {
  (names, label) = each(
    (
      [
        "Sale date", "Close Date", "SOLD_DATE", "Date sold", "Closing Date", "Closed Date",
        "Date (m/d/y)",
      ][..],
      "date",
    ),
    (["Address", "Street address"][..], "address"),
  )
  for best in 0..names.size {
    // The best name is the last, and its column is the only one with that month.
    rivals = names[best..].reversed()
    cells = List.filled_by(rivals.size, i => "{rivals.size - i}/4/26")
    reading =
      read("area,age,rooms,zip,price,{rivals.join(",")}\n900,1,3,Fen,5000,{cells.join(",")}")
    expect dates(reading) == [if label == "date" { "2026-01-04" } else { "undated" }]
    expect reading.sales[0].address == if label == "address" { "1/4/26" } else { "" }
    expect reading.has_dates == (label == "date") and reading.undated.is_empty()

    others = names[best + 1..].map(name => "“{name}”").join(" or ")
    expect reading.choices
      == if rivals.size == 1 {
        []
      } else {
        ["The {label} column is “{names[best]}”, and not {others}."]
      }
  }
}

test "of two optional columns with one name the leftmost is used, and that's said" {
  reading = read("""
    Date,Address 1,Address 2,area,age,rooms,zip,price,Date
    3/4/26,1 Elm,Apt 2,900,1,3,Fen,5000,5/6/26
    """)
  expect dates(reading) == ["2026-03-04"] and reading.sales[0].address == "1 Elm"
  expect reading.choices == [
    "The date column is the leftmost “Date”, and not “Date”.",
    "The address column is the leftmost “Address 1”, and not “Address 2”.",
  ]
}

test "the year built and the neighborhood go by their best names" {
  reading = read("""
    Built,Subdivision,Year built,Year built,date,area,rooms,Zip,price
    1900,Oak,2000,1950,3/4/26,900,3,02139,5000
    """)
  expect reading.sales.map(sold => (sold.home.age, sold.home.neighborhood)) == [(26, "02139")]
  expect reading.choices == [
    "The neighborhood column is “Zip”, and not “Subdivision”.",
    "The year built column is the leftmost “Year built”, and not “Year built” or “Built”.",
  ]
}

// These could look like a header, a date, an address or a piece of a number.
const optional_cells = [
  "3/4/26", "2026-02-30", "", "12", "000", "1 Elm", "Date", "Address", "Built",
]

test "naming the optional columns changes nothing about which rows are sales, or their figures" (
  tables: List<List<Sketch>>,
  seed: u16,
) {
  var rng = random.new(seed), lines = List<Text>()
  var columns = shuffled_columns(["#1", "#2", "#3", "#4"], edit rng)
  for sketches in tables {
    lines.push(columns.join(","))
    for sold in from_sketches(sketches) {
      var cells = cells_under(columns, sold)
      for edit cell in cells {
        if cell == "ok" or rng.below(12) == 0 {
          cell = optional_cells[rng.below(optional_cells.size)]
        }
      }

      lines.push(cells[..cells.size - rng.below(2)].join(","))
    }

    // The next table has two of its optional columns the other way round.
    columns.swap(
      columns.find("#1") else panic("it's there"),
      columns.find("#2") else panic("it's there"),
    )
  }

  unnamed = lines.join("\n")
  named = unnamed.replace("#1", "Date").replace("#2", "Address").replace("#3", "Year built")
  (before, after) = (read(unnamed), read(named.replace("#4", each("Date", "Subdivision"))))
  expect after.sales.map(sold => Sale { ..sold, date: none, address: "" }) == before.sales
  expect after.skipped.map(problem => problem.line) == before.skipped.map(problem => problem.line)
}

fn rate_refusal(label: Str, rate: Str) -> Text {
  "The first row has no column called “{label}”. “{rate}” was passed over as a rate. If it isn't one, rename it."
}

test "a rate is never taken for the price or the floor area" {
  rate = each("Price (per sq ft)", "Sale price ($/sq ft)", "Price (PSF)", "$/SqFt")
  expected = Reading { sales: numbered([(1_450, 32, 5, "Old Town", 412_000)]) }
  expect read_past_headers(
    "area,age,rooms,neighborhood,{rate},Price (total)\n1450,32,5,Old Town,284,412000"
  ) == expected
  expect read_past_headers(
    "area,age,rooms,neighborhood,Price (total),{rate}\n1450,32,5,Old Town,412000,284"
  ) == expected
  expect read("area,age,rooms,neighborhood,{rate}\n1450,32,5,Old Town,284") fails Unreadable {
    reason: rate_refusal("price", rate),
  }
}

test "a rate is a rate without a slash too" {
  expect read("$ Sq Ft,age,rooms,zip,price\n284,32,5,Mill,412000") fails Unreadable {
    reason: rate_refusal("floor area", "$ Sq Ft"),
  }

  expect read("area,age,rooms,zip,Price ($ sq ft)\n1450,32,5,Mill,284") fails Unreadable {
    reason: rate_refusal("price", "Price ($ sq ft)"),
  }
}

test "however a rate is written, its column has no say" {
  unit = each("Sq Ft", "SqFt", "sq. ft.", "square feet", "SF", "m²", "m2")
  per = each("/", " per ", " ", "")
  rate = each(
    "${per}{unit}",
    "{unit} ($)",
    "Price (${per}{unit})",
    "Sale price ({per}{unit})",
    "Price (PPSF)",
  )
  text = "{rate},Area (sq ft),age,rooms,zip,Price ($)\n284,1450,32,5,Mill,412000"
  expect read_past_headers(text) == Reading { sales: numbered([(1_450, 32, 5, "Mill", 412_000)]) }
}

test "a refusal for a missing column names the header that was passed over as a rate" {
  expect read(
    "area,age,rooms,neighborhood,Price (w/o fees)\n1000,20,3,Oak,200000"
  ) fails Unreadable { reason: rate_refusal("price", "Price (w/o fees)") }
}

test "whichever column is missing, the refusal names just the headers that were passed over as rates" (
  seed: u16,
) {
  var rng = random.new(seed), passed_over = List<Text>()
  var names: List<Text> = ["Sq Ft", "Age", "Beds", "Sales Price"]
  for i, edit name in names {
    if i == seed % 4 or rng.below(3) == 0 {
      name = "{name} {["(w/o extras)", "(per unit)", "(PSF)"][rng.below(3)]}"
      passed_over.push(name)
    }
  }

  // These have a slash too, but none was passed over for it.
  names.extend(["Zip (city/town)", "Date (m/d/y)", "A/C"])
  rng.shuffle(edit names)
  _ = read(names.join(each(",", "\t"))) catch refusal {
    for name in names {
      expect refusal.reason.contains("“{name}”") == passed_over.has(name)
    }

    return
  }

  panic("a column is missing")
}
