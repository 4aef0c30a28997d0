import random { Rng }
import ../pasted { Reading, read }
import ../samples { Few, export_rows, numbered }
import ./helpers { dates, read_past_headers, usual_order }
import ./tally { Problem }

test "a bad row is skipped, with its line and the reason" {
  reading = read("""
    area,age,rooms,neighborhood,price
    1450,32,3,Mill,412,000

    1450,1985,3,Mill,412000
    1450,32,three,Mill,412000
    1450,32,3,,412000
    1450,32,3,Mill
    1450,32,3,Mill,0
    1450,32,3,Mill,99999999999999999999999
    1450,32,3,Mill,"412,000"
    """)
  expect reading.sales == numbered([(1_450, 32, 3, "Mill", 412_000)])
  expect reading.skipped.map(problem => "{problem.line}: {problem.reason}") == [
    "2: It has 6 cells, and should have 5. Put quotes around any cell that has a comma.",
    "4: The age should be from 0 to 1,000 years.",
    "5: Its rooms, “three”, can't be read as a number.",
    "6: It has no neighborhood.",
    "7: It has no price.",
    "8: The price should be from $1 to $999,999,999.",
    "9: Its price, “99999999999999999999999”, can't be read as a number.",
  ]
}

test "quotes are advised just where they would mend the row" {
  separator = each(",", "\t", ";", "|")
  (at, with_comma) = each((0, "1,450"), (3, "Mill, East"), (4, "412,000"))
  var cells: List<Text> = ["1450", "32", "3", "Mill", "412000"]
  cells[at] = with_comma
  header = "area,age,rooms,zip,price\n".replace(",", separator)
  if separator == "," {
    expect read(header + cells.join(",")).skipped.map(problem => problem.reason)
      == ["It has 6 cells, and should have 5. Put quotes around any cell that has a comma."]
    cells[at] = "\"{cells[at]}\""
  } else {
    expect read(header + (cells + ["extra"]).join(separator)).skipped.map(problem => problem.reason)
      == ["It has 6 cells, and should have 5."]
  }

  expect read(header + cells.join(separator)).sales.size == 1
}

test "a neighborhood is kept as it was typed, and fractions are rounded and counted" {
  expect read("85.5,3,2,Côte,100\n90,3,2.0,CÔTE,100.25") == Reading {
    sales: numbered([(86, 3, 2, "Côte", 100), (90, 3, 2, "CÔTE", 100)]),
    rounded: 1,
    assumed: usual_order,
  }
}

// These are all of Unicode's white space.
const spaces = [
  " ", "\t", "\n", "\r", "\u{b}", "\u{c}", "\u{85}", "\u{a0}", "\u{1680}", "\u{2000}", "\u{2001}",
  "\u{2002}", "\u{2003}", "\u{2004}", "\u{2005}", "\u{2006}", "\u{2007}", "\u{2008}", "\u{2009}",
  "\u{200a}", "\u{2028}", "\u{2029}", "\u{202f}", "\u{205f}", "\u{3000}",
]

fn with_any_spaces(name: Str, edit rng: Rng) -> Text {
  var spaced = ""
  for word in name.split(' ') {
    spaced.add(word)
    for _ in 0..=rng.below(3) { spaced.add(spaces[rng.below(spaces.size)]) }
  }

  spaced
}

// The tree, the form and the change from the sales all get their names from these sales.
test "however its words are spaced, a neighborhood is read with one plain space between them" (
  picks: List<Few>,
  seed: u16,
) {
  separator = each(",", "\t")
  var rng = random.new(seed), text = "area,age,rooms,zip,price".replace(",", separator)
  names = picks.map(
    pick => ["Old Town", "OldTown", "old town", "Côte des Neiges", "Ward 1 2", "Ward 12"][pick - 1]
  )
  for name in names {
    text.add(
      "\n" + ["900", "1", "3", "\"{with_any_spaces(name, edit rng)}\"", "5000"].join(separator)
    )
  }

  expect read(text).sales.map(sold => sold.home.neighborhood) == names.map(name => Text(name))
}

test "a sale with no real date is kept and listed, and a row that's left out isn't listed twice" {
  reading = read("""
    area,age,rooms,zip,price,date
    900,1,3,Fen,5000,2026-02-29
    900,1,3,Fen,,soon
    900,1,3,Fen,6000,3/4/26

    900,1,3,Fen,7000
    """)
  expect dates(reading) == ["undated", "2026-03-04", "undated"] and reading.undated == [2, 6]
  expect reading.skipped.map(problem => problem.line) == [3]
}

test "in every year and form, a date that's out of range is just like one that can't be read" {
  header = each("date,age,area,rooms,zip,price", "date,built,area,rooms,zip,price")
  for year in List.filled_by(220, i => 1_890 + i) + [0, 1, 1_601, 1_753, 9_999] {
    var cells: List<Text> = ["{year.zero_pad(4)}-01-01 00:00", "12/31/{year.zero_pad(4)}"]
    if 1_969 <= year <= 2_068 { cells.push("1/1/{(year % 100).zero_pad(2)}") }

    rest = "{if header.contains("built") { year } else { 5 }},900,3,Fen,5000"
    unread = read("{header}\nsoon,{rest}")
    for cell in cells {
      reading = read("{header}\n{cell},{rest}")
      if 1_971 <= year <= 2_068 {
        expect reading.sales.map(sold => sold.date?.year) == [year]
      } else {
        expect reading.sales == unread.sales and reading.undated == unread.undated
        expect reading.skipped.size == unread.skipped.size
      }
    }
  }
}

test "with no age column, the age is the sale's year minus the year built" {
  reading = read_past_headers(export_rows.replace(",", each(",", "\t")))
  expect reading.sales.map(sold => sold.home.age) == [35, 35, 36, 0, 26, 26]
  expect dates(reading)
    == ["2025-01-15", "2025-07-01", "2026-12-05", "2026-01-31", "2026-07-20", "2026-10-02"]
  expect reading.sales.all(sold => sold.home.neighborhood == "Oak")
  expect reading == Reading { sales: reading.sales, has_dates: true }
}

test "an age column wins over the year built, even where its cell is empty" {
  reading = read("""
    date,area,age,Year Built,rooms,zip,price
    2026-12-01,1450,12,1950,5,Oak,100100
    x,1450,12,2090.5,5,Oak,100100
    2026-12-01,1450,,1950,5,Oak,100100
    """)
  expect reading.sales.map(sold => sold.home.age) == [12, 12] and reading.rounded == 0
  expect reading.skipped == [Problem { line: 4, reason: "It has no age." }]
}

test "a row that gives no permitted age is left out and listed" {
  rows = [
    ("2026-07-20", "2028"), ("2026-07-20", "0"), ("", "2000"), ("20/7/2026", "2000"),
    ("2026-07-20", ""), ("2026-07-20", "old"), ("2026-07-20", "1025"), ("2026-07-20", "1026"),
  ].map(((date, built)) => "A7,7 Elm St,{date},420000,2100,{built},3,Oak")
  reading = read("{export_rows.lines()[0]}\n{rows.join("\n")}")
  expect reading.sales.map(sold => sold.home.age) == [1_000] and reading.undated.is_empty()
  expect reading.skipped.map(problem => "{problem.line}: {problem.reason}") == [
    "2: It was built in 2028 and sold in 2026, but the age should be from 0 to 1,000 years.",
    "3: It was built in 0 and sold in 2026, but the age should be from 0 to 1,000 years.",
    "4: It has no date.",
    "5: Its date, “20/7/2026”, can't be read as a day from 1971 to 2068, so its age isn't known.",
    "6: It has no year built.",
    "7: Its year built, “old”, can't be read as a number.",
    "8: It was built in 1025 and sold in 2026, but the age should be from 0 to 1,000 years.",
  ]
}

test "an age isn't worked out from a placeholder date" {
  reading = read("""
    date,area,year built,rooms,neighborhood,price
    2026-01-20,1000,2006,3,Oak,214000
    1/1/1900,1000,1890,3,Oak,205000
    """)
  expect reading.sales.map(sold => sold.home.age) == [20]
  expect reading.skipped.map(problem => "{problem.line}: {problem.reason}") == [
    "3: Its date, “1/1/1900”, can't be read as a day from 1971 to 2068, so its age isn't known.",
  ]
}
