import time { Date }
import ./pasted
import ./samples { eight_sales, export_rows }

fn market_of(change: Change, month: Str = "2027-01") -> Market {
  Market { change, as_of: YearMonth.parse(month) else panic("it's a month") }
}

fn prices(market: Market, sales: [Sale]) -> List<Int> {
  market.adjust(sales).map(sold => Int(sold.price))
}

fn sold_on(date: Str, price: Price) -> Sale {
  Sale { ..eight_sales()[0], price, sold_for: price, date: Date.parse(date) }
}

// The adjusted price, and whether it was limited.
fn outcome(market: Market, date: Str, price: Price) -> (Int, Bool) {
  (prices(market, [sold_on(date, price)])[0], market.count_limited([sold_on(date, price)]) == 1)
}

test "a price moves by a twelfth of the change for each calendar month" {
  sales = pasted.read(export_rows).sales
  expect prices(market_of(6.0), sales) == [224_000, 228_900, 241_200, 424_000, 432_600, 466_900]
  expect market_of(6.0).count_limited(sales) == 0 and market_of(0.0).adjust(sales) == sales

  expect outcome(market_of(6.0), "2026-12-31", 100_000) == (100_500, false)
  expect outcome(market_of(6.0), "2027-01-31", 100_000) == (100_000, false)
  expect outcome(market_of(6.0), "2027-06-01", 900_000) == (877_500, false)
  expect outcome(market_of(6.0), "undated", 900_000) == (900_000, false)
}

test "a price is kept between half and double, and those that were limited are counted" {
  sales = pasted.read(export_rows).sales
  expect prices(market_of(-30.0), sales)[..2] == [100_000, 115_500]
  expect market_of(-30.0).count_limited(sales) == 1

  later = market_of(30.0, month: "2029-01")
  expect prices(later, sales)[..4] == [400_000, 420_000, 390_000, 760_000]
  expect later.count_limited(sales) == 2
}

test "a price that lands just on a limit wasn't limited" {
  expect outcome(market_of(25.0), "2023-01-01", 1_000) == (2_000, false)
  expect outcome(market_of(-25.0), "2025-01-01", 1_000) == (500, false)
}

test "half a dollar is rounded up, even at a limit" {
  expect outcome(market_of(6.0), "2026-12-01", 100_100) == (100_601, false)
  expect outcome(market_of(-6.0), "2026-12-01", 100_100) == (99_600, false)
  expect outcome(market_of(-30.0), "2020-01-01", 1_001) == (501, true)
}

test "the farthest dates leave the smallest and the largest prices in range" {
  expect outcome(market_of(0.1), "2026-12-01", highest_price) == (highest_price, true)
  expect outcome(market_of(30.0, month: "9999-12"), "0000-01-01", highest_price)
    == (highest_price, true)
  expect outcome(market_of(30.0, month: "0000-01"), "9999-12-31", 1) == (1, true)
}

test "a price is what adding the change month by month would give" (
  price: Price,
  change: Change,
  months_ago: i8,
) {
  market = market_of(change)
  month = market.as_of.plus_months(-Int(months_ago)) else panic("it's a month")
  step = F64(price) * F64(change.units) / 1_000.0 / 12.0
  var slowly = F64(price)
  for _ in 0..Int(months_ago).abs() {
    slowly += if months_ago > 0 { step } else { -step }
  }

  expected = slowly.clamp(F64(price) / 2.0, min(2.0 * F64(price), 999_999_999.0))
  expect (F64(outcome(market, "{month.last_day()}", price).0) - expected).abs() < 0.501
}

test "adjusting starts from the sold price each time" {
  sales = pasted.read(export_rows).sales
  expect market_of(6.0).adjust(market_of(30.0).adjust(sales)) == market_of(6.0).adjust(sales)
}
