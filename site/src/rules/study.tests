import time { Date }
import ./pasted
import ./samples { Few, Sketch, eight_sales, from_sketches, holding }

test "the share that's held aside is rounded to the nearest sale" {
  expect ids_by_lot(200, holding(25)).size == 50
  expect ids_by_lot(10, holding(25)).size == 3
  expect ids_by_lot(9, holding(25)).size == 2
  expect ids_by_lot(200, holding(0)).is_empty()
  expect ids_by_lot(0, holding(50)).is_empty()
}

test "another draw holds other sales aside" {
  expect ids_by_lot(200, holding(25, draw: 1)) != ids_by_lot(200, holding(25, draw: 2))
}

// How many of the draws hold each sale aside.
fn times_held(count: Size, held_percent: Percent, draws: Int) -> List<Int> {
  var times = List.filled(count, 0)
  for draw in 1..=draws {
    for id in ids_by_lot(count, holding(held_percent, draw: draw)) { times[id - 1] += 1 }
  }

  times
}

test "each hundred of 1,000 sales gets its share of the picks" {
  times = times_held(1_000, 25, 200)
  expect times.sum() == 50_000
  for hundred in times.chunks(100) { expect 4_500 <= hundred.sum() <= 5_500 }
}

test "every sale has the same chance of being held aside, from two sales to the most" {
  set_time_limit(120s)
  (count, held_percent) =
    each((2, 50), (4, 25), (20, 5), (200, 25), (500, 10), (2_000, 40), (pasted.most_sales, 50))
  draws = max(100, 200_000 / count)
  chance = F64(held_percent) / 100.0

  // A fair lottery leaves about one sale in 500 million more than six deviations from its due.
  (due, deviation) = (F64(draws) * chance, (F64(draws) * chance * (1.0 - chance)).sqrt())
  for times in times_held(count, held_percent, draws) {
    expect (F64(times) - due).abs() <= 6.0 * deviation
  }
}

test "the minimum size counts only the sales that are used for growing" {
  settings = Settings { ..holding(50), limits: Limits { min_leaf: 5, max_depth: 4 } }
  expect Study.of(eight_sales(), settings) is none
  expect Study.of(eight_sales(), Settings { ..settings, held_percent: 25 })?.held_aside.size == 2
}

test "wild sales that are held aside change nothing" (sketches: List<Sketch>, draw: u8) {
  (sales, settings) = (from_sketches(sketches), holding(40, draw: draw))
  first = Study.of(sales, settings) else return

  home = sale.Home { area: 99_999, age: 999, rooms: 99, neighborhood: "Ward 1" }
  changed = sales.map(sold => if first.held_aside.has(sold) {
    Sale { id: sold.id, home, price: 999_999_999, sold_for: 999_999_999 }
  } else {
    sold
  })

  second = Study.of(changed, settings) else panic("there are as many sales as before")
  expect first.tree == second.tree and first.steps == second.steps
}

test "a neighborhood is the same whatever its case, and is spelled as it first was for growing" {
  sales =
    pasted.read("9,1,1,côte,1\n9,1,1,Côte,1\n9,1,1,Fen,1\n9,1,1,CÔTE,1\n9,1,1,Co\u{302}te,1").sales
  grown = Study.of(sales, holding(25, draw: 4)) else panic("there are enough sales")
  expect grown.held_aside.map(sold => sold.id) == [1]
  expect grown.all_sales().map(sold => sold.home.neighborhood)
    == ["Côte", "Côte", "Fen", "Côte", "Côte"]
}

test "the spelling in a sale that's held aside doesn't settle a tie" {
  settings = holding(25, draw: 4)
  expect ids_by_lot(5, settings) == Set.of([1])

  rest = ",1\n9,1,1,Bay,100\n9,1,1,Fen,100\n9,1,1,Ash,50\n9,1,1,Mill,900"
  lefts = ["Bay", "bay"].map(spelling => {
    sales = pasted.read("9,1,1,{spelling}{rest}").sales
    in_pairs = Settings { ..settings, limits: Limits { min_leaf: 2, max_depth: 1 } }
    grown = Study.of(sales, in_pairs) else panic("there are enough sales")
    grown.tree.leaves(Set.of([1]))[0].sales.map(sold => sold.id)
  })

  expect lefts == [[2, 4], [2, 4]]
}

// Some of these are one neighborhood, and the rest could be mistaken for a header or for
// separators.
const names = [
  "Bay", "bay", "BAY", "Côte", "CÔTE", "Co\u{302}te", "Fen", "fen", "Ash", "Price", "02139",
  "a,b,c,d,e,f,g", "a;b;c;d;e;f;g", "a|b|c|d|e|f|g", "The \"Old\" Mill",
]

type Style = plain | with_commas | in_thousands | extreme

// A row of a paste, which may have a row before it that can't be read.
data Row { sketch: Sketch, name: u8, style: Style, is_after_bad_row: Bool }

fn cells_of(row: Row) -> List<Text> {
  Sale { home, price, .. } = from_sketches([row.sketch])[0]
  (area, paid) = match row.style {
    :plain => ("{home.area}", "{price}")
    :with_commas => (home.area.with_commas(), "${price.with_commas()}")
    :in_thousands => ("{home.area}.25", "{price / 1_000}k")
    :extreme => ("100000", if price % 20_000 == 0 { "1" } else { "999999999" })
  }

  [area, "{home.age}", "{home.rooms}", names[row.name % names.size], paid]
}

fn paste_of(rows: [Row], separator: Str, has_header: Bool) -> Text {
  var lines = List<List<Text>>()
  if has_header {
    lines.push(["area", "age", "rooms", "neighborhood", "price", "notes"])
  }

  for row in rows {
    if row.is_after_bad_row { lines.push(["900", "1", "3", "BaY", "unsold"]) }
    lines.push(cells_of(row))
  }

  lines.map(cells => cells.map(cell => quoted(cell, separator)).join(separator)).join("\n")
}

fn quoted(cell: Str, separator: Str) -> Text {
  if cell.contains(separator) or cell.has('"') { "\"{cell.replace("\"", "\"\"")}\"" } else { cell }
}

test "from the pasted text to the tree, rewriting the rows that are held aside changes nothing" (
  choices: List<(Row, Row)>,
  has_header: Bool,
  min_leaf: Few,
  draw: u8,
) {
  separator = each(",", "\t", ";")
  settings = Settings { limits: Limits { min_leaf, max_depth: 4 }, held_percent: 40, draw }
  held = ids_by_lot(choices.size, settings)
  rows = choices.map(((row, _)) => row)
  rewritten = List.filled_by(rows.size, i => if held.has(i + 1) { choices[i].1 } else { rows[i] })

  before = pasted.read(paste_of(rows, separator, has_header)).sales
  after = pasted.read(paste_of(rewritten, separator, has_header)).sales
  expect before.size == rows.size and after.size == rows.size

  (first, second) = (Study.of(before, settings), Study.of(after, settings))
  expect first?.tree == second?.tree and first?.steps == second?.steps
}

// The days are few, so that ties are common, and they run over the end of a year.
fn with_dates(drawn: [(Sketch, Few?)]) -> List<Sale> {
  var sales = from_sketches(drawn.map(((sketch, _)) => sketch))
  for i, (_, days) in drawn {
    if days is some(count) { sales[i].date = Date.of(1_969, 12, 28)?.plus_days(count) }
  }

  sales
}

test "the latest are as many as the lot would take, newest first" (
  drawn: List<(Sketch, Few?)>,
  held_percent: Percent,
) {
  (sales, settings) = (with_dates(drawn), holding(held_percent))
  var left = copy sales, expected = List<Int>()
  for _ in ids_by_lot(sales.size, settings) {
    // A date sorts as its text does, and no date comes before any.
    texts = left.map(sold => sold.date.map(date => "{date}") else "")
    newest = texts.find_last_where(text => text == texts.max()) else panic("some are left")
    expected.push(left.remove(newest).id)
  }

  grown = Study.of(sales, settings, held_by: :latest) else return
  expect grown.held_aside.map(sold => sold.id) == expected.sorted()
}

test "the latest change nothing in the tree, so long as they stay the latest" (
  drawn: List<(Sketch, Few?)>,
) {
  sales = with_dates(drawn)
  first = Study.of(sales, holding(40), held_by: :latest) else return

  home = sale.Home { area: 99_999, age: 999, rooms: 99, neighborhood: "WARD 1" }
  changed = sales.map(sold => if first.held_aside.has(sold) {
    Sale { id: sold.id, home, price: 1, sold_for: 1, date: Date.of(9_999, 1, 1), address: "1 Elm" }
  } else {
    sold
  })

  second = Study.of(changed, holding(40), held_by: :latest) else panic("there are as many")
  expect first.tree == second.tree and first.steps == second.steps
}
