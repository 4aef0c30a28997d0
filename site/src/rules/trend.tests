import time { Date }
import ./pasted
import ./sale { Home, highest_price }
import ./samples { Few, holding, quarter_rows, rising_rows }

fn trend_in(rows: Str) -> Trend { Trend.of(pasted.read(rows).sales, holding(0), :lot) }

fn shown(change: Change, pooled: Int) -> Trend { Trend { change, pooled, finding: :shown } }

fn limited(change: Change) -> Trend { Trend { change, pooled: 2, finding: :limited } }

fn unclear(pooled: Int) -> Trend { Trend { change: 0.0, pooled, finding: :unclear } }

fn with_second_price(price: Str) -> Trend { trend_in(quarter_rows.replace("203025", price)) }

test "the change compares the pools' total prices over their total areas" {
  expect trend_in(rising_rows) == shown(6.4, 4)
  expect trend_in(rising_rows.replace("09-15,2000", "09-15,2200")) == shown(1.0, 4)
  expect trend_in(rising_rows.replace("596000", "506000")) == shown(-3.2, 4)
}

test "a neighborhood is pooled as one, however its name is spaced" {
  spaced = quarter_rows.replace("Oak,200000", "Old  Town,200000").replace("Oak", "old\u{a0}town")
  expect trend_in(spaced) == shown(6.1, 2)
}

test "half a tenth is rounded away from zero" {
  expect with_second_price("203025") == shown(6.1, 2)
  expect with_second_price("203024") == shown(6.0, 2)
  expect with_second_price("196975") == shown(-6.1, 2)
  expect with_second_price("196976") == shown(-6.0, 2)
}

test "a change is limited if it's beyond 30% before rounding" {
  expect with_second_price(each("230000", "215001")) == limited(30.0)
  expect with_second_price(each("170000", "184999")) == limited(-30.0)
  expect with_second_price("215000") == shown(30.0, 2)
  expect with_second_price("185000") == shown(-30.0, 2)
}

test "empty pools, or a gap under 3 months, can't show a change" {
  expect trend_in(quarter_rows.replace("2026-04-01", "2026-03-31")) == unclear(2)
  expect trend_in(quarter_rows.replace("Oak,203025", "Elm,203025")) == unclear(0)
  expect trend_in(quarter_rows.replace("2026-01-31", "")) == unclear(0)
  expect Trend.of([], holding(25), each(HeldBy.lot, HeldBy.latest)) == unclear(0)

  // These are 2 months apart, which makes the gap 2.5.
  closer = "2026-01-01,1000,20,3,Elm,200000\n2026-03-31,1000,20,3,Elm,203025"
  expect trend_in("{quarter_rows}\n{closer}") == unclear(4)
}

test "within a month the later day is newer, and on one day the later row" {
  expect trend_in("{quarter_rows}\n2026-04-01,1000,20,3,Oak,201000") == shown(2.0, 2)
  expect trend_in("{quarter_rows}\n2026-01-31,1000,20,3,Oak,203025") == shown(6.1, 2)
  expect trend_in("{quarter_rows}\n2026-01-30,1000,20,3,Oak,203025") == shown(0.0, 2)
}

test "the sales are halved after some have been held aside" {
  // Without sales 2 and 5, Oak goes from $200 to $210 a square foot in 6 months.
  sales = pasted.read(rising_rows.replace("260000", "231000")).sales
  expect Trend.of(sales, holding(25), :latest) == shown(10.0, 2)
}

test "the most sales, at the largest prices and areas and the farthest dates, don't overflow" {
  (first, last, change) = each(("2025-01-01", "2026-01-01", -100), ("0000-01-01", "9999-12-31", 0))
  home = Home { area: 100_000, age: 1, rooms: 1, neighborhood: "Oak" }
  sales = List.filled_by(pasted.most_sales, i => {
    (date, price) = if i % 2 == 0 { (first, highest_price) } else { (last, 900_000_000) }
    Sale { id: i + 1, home, price, sold_for: price, date: Date.parse(date) }
  })

  expect Trend.of(sales, holding(0), :lot) == shown(Change.units(change), 10_000)
}

// There are few days and names, so that ties and other spellings are common.
data Deal { day: Few, neighborhood: Few, area: Few, price: Few }

fn from_deals(deals: [Deal]) -> List<Sale> {
  days = ["", "2023-12-31", "2025-11-03", "2025-11-20", "2026-01-01", "2026-08-15"]
  names = ["Oak", "OAK", "Elm", "Côte", "CÔTE", "oak"]
  List.filled_by(deals.size, i => {
    deal = deals[i]
    neighborhood = names[deal.neighborhood - 1]
    home = Home { area: 1_000 + 37 * deal.area, age: 1, rooms: 3, neighborhood }
    price = 200_000 + 7_919 * deal.price
    Sale { id: i + 1, home, price, sold_for: price, date: Date.parse(days[deal.day - 1]) }
  })
}

// This follows README.md's rules for the change from the sales, in floats. It places each sale by
// counting, and sorts nothing.
fn slow_trend(sales: [Sale]) -> Trend {
  var older = List<(Sale, Date)>(), newer = List<(Sale, Date)>()
  for row, sold in sales {
    date = sold.date else continue
    var before = 0, after = 0
    for other_row, other in sales {
      other_date = other.date else continue
      if unicode.lower(other.home.neighborhood) != unicode.lower(sold.home.neighborhood) {
        continue
      }

      if other_date < date or (other_date == date and other_row < row) { before += 1 }
      if other_date > date or (other_date == date and other_row > row) { after += 1 }
    }

    if before < after { older.push((sold, date)) }
    if before > after { newer.push((sold, date)) }
  }

  pooled = older.size + newer.size
  gap = average_month(newer) - average_month(older)
  if pooled == 0 or gap < 3.0 - float_error { return unclear(pooled) }

  tenths = 1_000.0 * (per_square_foot(newer) / per_square_foot(older) - 1.0) * 12.0 / gap
  change = Change.units(tenths.round().to_int_clamped(-300, 300))
  Trend { change, pooled, finding: if tenths.abs() > 300.0 { :limited } else { :shown } }
}

// Two averages that are just 3 months apart may come out a hair closer.
const float_error = 0.000_000_001

fn average_month(sales: [(Sale, Date)]) -> F64 {
  sales.sum(((_, date)) => F64(date.year) * 12.0 + F64(date.month)) / F64(sales.size)
}

fn per_square_foot(sales: [(Sale, Date)]) -> F64 {
  sales.sum(((sold, _)) => F64(sold.sold_for)) / sales.sum(((sold, _)) => F64(sold.home.area))
}

test "the trend is the slow model's" (deals: List<Deal>) {
  sales = from_deals(deals)
  expect Trend.of(sales, holding(0), :lot) == slow_trend(sales)
}
