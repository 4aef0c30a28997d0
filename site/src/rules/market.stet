// Brings the price of a past sale up to the market of another month.
import time { YearMonth }
import ./sale { Price, Sale, highest_price }

// Percent a year.
pub type Change = Decimal(1) where -30.0 <= it <= 30.0, "Enter a number from −30 to 30, in tenths."

pub data Market { change: Change, as_of: YearMonth }

// A change of a tenth of a percent a year moves a price by one of this many parts each month.
const parts = 12_000

// The sold price × (1 + change × months / 12), in parts of a dollar, before any limit.
spec fn by_formula(sold: Sale, market: Market) -> Int {
  date = sold.date else return 12_000 * sold.sold_for
  months = 12 * (market.as_of.year - date.year) + market.as_of.month - date.month
  sold.sold_for * (12_000 + market.change.units * months)
}

spec fn within_limits(sold: Sale, market: Market) -> Int {
  most = min(24_000 * sold.sold_for, 12_000 * 999_999_999)
  max(6_000 * sold.sold_for, min(by_formula(sold, market), most))
}

// The nearest dollar, and half a dollar is rounded up.
pub spec fn is_adjusted_price(price: Int, sold: Sale, market: Market) -> Bool {
  -6_000 < 12_000 * price - within_limits(sold, market) <= 6_000
}

// `is_limited` says that the formula gave a price that's too high or too low.
data Adjusted { price: Price, is_limited: Bool }

fn adjusted(sold: Sale, market: Market) -> Adjusted {
  claim is_adjusted_price(result.price, sold, market)
  claim result.is_limited == (within_limits(sold, market) != by_formula(sold, market))

  // However wrong its date is, a sale never counts for under half its price, or over double.
  claim sold.sold_for <= 2 * result.price and result.price <= 2 * sold.sold_for

  // There's no change without a reason, and a rising market never marks an earlier sale down.
  claim if sold.date is none or market.change.units == 0 {
    result.price == sold.sold_for and not result.is_limited
  }

  claim if market.change.units > 0 and sold.date is some(date) and date.year < market.as_of.year {
    result.price >= sold.sold_for
  }

  months = sold.date?.year_month().months_until(market.as_of) else 0
  wanted = sold.sold_for * (parts + market.change.units * months)
  kept = wanted.clamp(sold.sold_for * parts / 2, min(2 * sold.sold_for, highest_price) * parts)
  Adjusted { price: (kept + parts / 2) / parts, is_limited: kept != wanted }
}

pub fn Market.adjust(self, sales: [Sale]) -> List<Sale> {
  // Only its price changes, and no other sale has a say in that.
  claim result.size == sales.size
  claim every i, sold in sales {
    result[i] == Sale { ..sold, price: result[i].price }
      and is_adjusted_price(result[i].price, sold, self)
  }

  sales.map(sold => Sale { ..sold, price: adjusted(sold, self).price })
}

pub fn Market.count_limited(self, sales: [Sale]) -> Int {
  claim result == sales.count(sold => within_limits(sold, self) != by_formula(sold, self))

  sales.count(sold => adjusted(sold, self).is_limited)
}
