// Brings the price of a past sale up to the market of another month.
import time { YearMonth }
import ./appraisal
import ./sale { Home, Price, Sale, highest_price, is_average, is_numbered }
import ./spelling
import ./study { HeldBy, Settings, Study }
import ./tree { OpenForks }

// The largest change either way, in tenths of a percent.
pub const most_tenths = 300

// Percent a year.
pub type Change = Decimal(1) where -most_tenths <= it.units <= most_tenths

pub fn change_of(tenths: Int) -> Change? {
  if -most_tenths <= tenths <= most_tenths { Change.units(tenths) } else { none }
}

pub data Market { change: Change, as_of: YearMonth }

// A change of a tenth of a percent a year moves a price by one of this many parts each month.
const parts = 12_000

// The sold price × (1 + change × months / 12), in parts of a dollar, before any limit.
spec fn by_formula(sold: Sale, market: Market) -> Int {
  date = sold.date else return 12_000 * sold.sold_for
  months = 12 * (market.as_of.year - date.year) + market.as_of.month - date.month
  sold.sold_for * (12_000 + market.change.units * months)
}

spec fn within_limits(sold: Sale, market: Market) -> Int {
  most = min(24_000 * sold.sold_for, 12_000 * 999_999_999)
  max(6_000 * sold.sold_for, min(by_formula(sold, market), most))
}

// The nearest dollar, and half a dollar is rounded up.
pub spec fn is_adjusted_price(price: Int, sold: Sale, market: Market) -> Bool {
  -6_000 < 12_000 * price - within_limits(sold, market) <= 6_000
}

// `is_limited` says that the formula gave a price that's too high or too low.
data Adjusted { price: Price, is_limited: Bool }

fn adjusted(sold: Sale, market: Market) -> Adjusted {
  claim is_adjusted_price(result.price, sold, market)
  claim result.is_limited == (within_limits(sold, market) != by_formula(sold, market))

  // However wrong its date is, a sale never counts for under half its price, or over double.
  claim sold.sold_for <= 2 * result.price and result.price <= 2 * sold.sold_for

  // There's no change without a reason, and a rising market never marks an earlier sale down.
  claim if sold.date is none or market.change.units == 0 {
    result.price == sold.sold_for and not result.is_limited
  }

  claim if market.change.units > 0 and sold.date is some(date) and date.year < market.as_of.year {
    result.price >= sold.sold_for
  }

  months = sold.date?.year_month().months_until(market.as_of) else 0
  wanted = sold.sold_for * (parts + market.change.units * months)
  kept = wanted.clamp(sold.sold_for * parts / 2, min(2 * sold.sold_for, highest_price) * parts)
  Adjusted { price: (kept + parts / 2) / parts, is_limited: kept != wanted }
}

pub fn Market.adjust(self, sales: [Sale]) -> List<Sale> {
  // Only its price changes, and no other sale has a say in that.
  claim result.size == sales.size
  claim every i, sold in sales {
    result[i] == Sale { ..sold, price: result[i].price }
      and is_adjusted_price(result[i].price, sold, self)
  }

  claim if is_numbered(sales) { is_numbered(result) }

  // With no market change, the tree is grown from just the sales that were pasted.
  claim if @change.units == 0 and every sold in sales { sold.price == sold.sold_for } {
    result == sales
  }

  sales.map(sold => Sale { ..sold, price: adjusted(sold, self).price })
}

pub fn Market.count_limited(self, sales: [Sale]) -> Int {
  claim result == sales.count(sold => within_limits(sold, self) != by_formula(sold, self))

  sales.count(sold => adjusted(sold, self).is_limited)
}

// From the sales as they were pasted to a listing, its price is the average of its comparables'
// adjusted prices.
pub proof fn listings_get_adjusted_prices(
  sales: [Sale],
  market: Market,
  settings: Settings,
  held_by: HeldBy,
  home: Home,
  open: OpenForks,
) {
  claim if market.adjust(sales) returns brought_up
      and Study.of(brought_up, settings, held_by: held_by) returns some(grown)
      and appraisal.appraise(grown.tree, home, open) returns found {
    is_average(found.leaf.price, found.comparables)
      and every sold in found.comparables { is_adjusted_price(sold.price, sold, market) }
  }

  if market.adjust(sales) returns brought_up
      and study.ids_held_aside(brought_up, settings, held_by) returns held
      and Study.of(brought_up, settings, held_by: held_by) returns some(grown) {
    prove are_adjusted(brought_up, market)
    stay_adjusted(
      grown.tree.root.group.sales,
      brought_up.filter(sold => not held.has(sold.id)),
      market,
    )
  }
}

spec fn are_adjusted(sales: [Sale], market: Market) -> Bool {
  every sold in sales { is_adjusted_price(sold.price, sold, market) }
}

proof fn stay_adjusted(respelled: [Sale], sales: [Sale], market: Market) {
  require spelling.are_same_sales(respelled, sales) and are_adjusted(sales, market)
  claim are_adjusted(respelled, market)
}

// Adjusting gives a sale that's held aside no way to reach the tree.
pub proof fn held_sales_have_no_say_once_adjusted(
  a: [Sale],
  b: [Sale],
  market: Market,
  settings: Settings,
  held_by: HeldBy,
) {
  require a.size == b.size

  claim if market.adjust(a) returns before
      and market.adjust(b) returns after
      and study.ids_held_aside(before, settings, held_by) returns held
      and study.ids_held_aside(after, settings, held_by) returns still_held
      and study.differ_only_aside(a, b, held, still_held)
      and Study.of(before, settings, held_by: held_by) returns first
      and Study.of(after, settings, held_by: held_by) returns second {
    first?.tree == second?.tree and first?.steps == second?.steps
  }

  if market.adjust(a) returns before
      and market.adjust(b) returns after
      and study.ids_held_aside(before, settings, held_by) returns held
      and study.ids_held_aside(after, settings, held_by) returns still_held
      and study.differ_only_aside(a, b, held, still_held) {
    study.held_sales_have_no_say(before, after, settings, held_by)
  }
}
