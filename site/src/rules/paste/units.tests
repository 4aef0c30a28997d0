import random { Rng }
import ../pasted { Reading, read }
import ../samples { numbered }
import ./cells { Unreadable }
import ./helpers { figures, read_past_headers, unit_refusal }

test "a price in another unit is refused" {
  name = each("Price ($M)", "Price ($000)", "Price $000", "Price €", "Price (final)")
  reason = unit_refusal(name, "price", "dollars")
  expect read("area,age,rooms,neighborhood,{name}\n1450,12,5,Oak,0.85") fails Unreadable { reason }
}

test "a floor area or an age in another unit is refused" {
  expect read("Area (m²),age,rooms,neighborhood,price\n135,12,5,Oak,412000") fails Unreadable {
    reason: unit_refusal("Area (m²)", "floor area", "square feet"),
  }

  expect read("area,Age (months),rooms,neighborhood,price\n1450,12,5,Oak,412000") fails Unreadable {
    reason: unit_refusal("Age (months)", "age", "years"),
  }
}

test "the page's own units are taken, and other columns' headers aren't judged" {
  expect read_past_headers("""
    Floor area (Sq. Ft.),Age (yrs),Rooms (all),Zip (city/town),Sale_Price (USD),Lot (acres),List price ($000)
    1450,12,5,Oak,412000,0.2,425
    """)
    == Reading { sales: numbered([(1_450, 12, 5, "Oak", 412_000)]) }
}

test "the column with the best name is judged, though another would pass" {
  expect read(
    "Size (lot),area,age,rooms,neighborhood,price\n8000,1350,12,5,Oak,412000"
  ) fails Unreadable { reason: unit_refusal("Size (lot)", "floor area", "square feet") }
}

test "a listing service's names are judged for their units" {
  (name, label, unit) = each(
    ("Sales Price ($000)", "price", "dollars"),
    ("Closing Price ($M)", "price", "dollars"),
    ("Closed Price €", "price", "dollars"),
    ("Total SqFt (lot)", "floor area", "square feet"),
  )
  expect read("area,age,rooms,zip,price,{name}\n12,20,3,Oak,250000,200") fails Unreadable {
    reason: unit_refusal(name, label, unit),
  }
}

// Each has its usual place in a row, and the units that it may have.
table Measure | at: Size | title: Str   | units: Str {
  area        | 0        | "Floor area" | "sq ft,sf,ft²,square feet,total"
  age         | 1        | "Age"        | "years,yrs"
  price       | 4        | "Sale price" | "$,usd,dollars,total"
}

// The header may be the first row, or come under a title or under another table.
fn paste_under(name: Str, measure: Measure) -> Text {
  var names: List<Text> = ["area", "age", "rooms", "zip", "price"]
  above = each("", "Sales in\t2026\n", "{names.join("\t")}\n900\t1\t3\tFen\t5000\n")
  names[measure.at] = name
  "{above}{names.join("\t")}\n1450\t12\t5\tOak\t412000"
}

const harmless_marks = ["", "", "", " ", ".", "_", "-", ":", "*", ",", "–", "’", "\u{a0}"]

fn in_any_style(text: Str, edit rng: Rng) -> Text {
  var styled = ""
  for letter in text.chars {
    styled.push_char(if rng.below(2) == 0 { unicode.upper_char(letter) } else { letter })
    styled.add(harmless_marks[rng.below(harmless_marks.size)])
  }

  styled
}

test "wherever its header is, a column's own unit is taken in any style" (
  measure: Measure,
  seed: u16,
) {
  var rng = random.new(seed)
  units = measure.units.split(',').list() + [""]
  unit = in_any_style(units[rng.below(units.size)], edit rng)
  name = "{in_any_style(measure.title, edit rng)}({unit}){in_any_style(" ", edit rng)}"
  sold = read(paste_under(name, measure)).sales.last() else panic("there's a sale")
  expect figures(sold) == (1_450, 12, 5, 412_000)
}

const other_units = [
  "M", "k", "000", "2", "²", "€", "£", "¢", "%", "×10³", "万", "м", "㎡", "m²", "ft", "ft2",
  "acres", "months", "lot", "CAD",
]

test "wherever its header is, no number is taken from under another unit" {
  (measure, other) =
    (Measure.all[each(0..Measure.all.size)], other_units[each(0..other_units.size)])
  (title, own) = (measure.title, measure.units.cut(',').0)
  name = each(
    "{title} {other}",
    "{other} {title}",
    "{title} [{other}]",
    "{title} ({other})",
    "{title} ({own} {other})",
    "{title} ({own}) {other}",
    "{title} ({own}) ({other})",
    "{title} {other} ({own})",
  )
  expect read(paste_under(name, measure)) fails Unreadable { .. }
}

test "a unit counts only once, in its own column, and in brackets unless it's a dollar sign" {
  expect read(paste_under(each("Price $", "$ Price", "Price [$]"), :price)).sales.last()?.price
    == 412_000

  (name, measure) = each(
    ("Area ($)", Measure.area),
    ("Area $", Measure.area),
    ("Age (total)", Measure.age),
    ("Price (yrs)", Measure.price),
    ("Price $ (total)", Measure.price),
    ("Price () USD", Measure.price),
  )
  expect read(paste_under(name, measure)) fails Unreadable { .. }
}

test "a unit that's cut at its comma is refused" {
  expect read("area,age,rooms,zip,Price ($,000)\n1450,12,5,Oak,412") fails Unreadable {
    reason: unit_refusal("Price ($", "price", "dollars"),
  }
}

test "a later header with another unit is named by its line" {
  text = "area,age,rooms,zip,price\n900,1,3,Fen,5000\narea,age,rooms,zip,Price ($M)\n900,1,3,Fen,2"
  expect read(text) fails Unreadable {
    reason: unit_refusal("Price ($M)", "price", "dollars", line: 3),
  }
}

test "a later header that has Subdivision is judged for its units like any other" {
  text = "area,age,rooms,zip,price\n900,1,3,Fen,5000\narea,Age 2026,rooms,Subdivision,Price $000"
  expect read(text) fails Unreadable { reason: unit_refusal("Age 2026", "age", "years", line: 3) }
}
