// Works out the market change that the sales themselves show.
import unicode { name_key }
import ./market { Change, Market, most_tenths }
import ./sale { Sale, date_order, is_newer }
import ./study { HeldBy, Settings }

part proofs/trend

// The change is 0% if the sales can't show one, and 30% either way if it's limited.
pub type Finding = shown | limited | unclear

// `pooled` counts the sales in both pools.
pub data Trend { change: Change, pooled: Int, finding: Finding }

// The older and the newer half of each neighborhood's dated sales.
type Pools { older: List<Sale>, newer: List<Sale> }
  claim @older.size == @newer.size

pub const least_gap_months = 3

spec fn is_trend(found: Trend, sales: [Sale]) -> Bool {
  any pools: Pools {
    are_pools(pools, sales) and follows_from(found, pools.older, pools.newer)
  }
}

spec fn sold_total(sales: [Sale]) -> Int { sales.sum(sold => sold.sold_for) }

spec fn area_total(sales: [Sale]) -> Int { sales.sum(sold => sold.home.area) }

spec fn month_total(sales: [Sale]) -> Int {
  sales.sum(sold => if sold.date is some(date) { 12 * date.year + date.month } else { 0 })
}

// The pools are the same size, so the gap is `months / older.size`. The change is
// (newer price per square foot / older − 1) × 12 / gap, which is written here as one fraction.
spec fn follows_from(found: Trend, older: [Sale], newer: [Sale]) -> Bool {
  months = month_total(newer) - month_total(older)
  (before, after) = (sold_total(older) * area_total(newer), sold_total(newer) * area_total(older))
  found.pooled == older.size + newer.size
    and if older.size == 0 or months < 3 * older.size {
      found.finding is :unclear and found.change.units == 0
    } else {
      is_limited_or_rounded(found, (after - before) * 12_000 * older.size, before * months)
    }
}

spec fn is_limited_or_rounded(found: Trend, part: Int, whole: Int) -> Bool {
  if part.abs() > 300 * whole {
    found.finding is :limited and found.change.units == if part < 0 { -300 } else { 300 }
  } else {
    found.finding is :shown and is_rounded(found.change.units, part, whole)
  }
}

// It's the nearest whole number to `part / whole`, with a half rounded away from zero.
spec fn is_rounded(number: Int, part: Int, whole: Int) -> Bool {
  excess = 2 * (number * whole - part)
  if part < 0 { -whole <= excess < whole } else { -whole < excess <= whole }
}

spec fn all_sold_at(rate: Int, sales: [Sale]) -> Bool {
  every sold in sales { sold.sold_for == rate * sold.home.area }
}

// The change moves every price in the tree, so the sales held aside are left out of it.
pub fn Trend.of(sales: [Sale], settings: Settings, held_by: HeldBy) -> Trend {
  spec ids = study.ids_held_aside(sales, settings, held_by)
  claim is_trend(result, sales.filter(sold => not ids.has(sold.id)))

  // At one price per square foot, larger homes selling later never pass for a rising market.
  claim every rate: Int {
    if all_sold_at(rate, sales) { result.change.units == 0 }
  }

  held = study.ids_held_aside(sales, settings, held_by)
  shown_by(sales.filter(sold => not held.has(sold.id)))
}

fn shown_by(sales: [Sale]) -> Trend {
  claim is_trend(result, sales)
  claim every rate: Int {
    if all_sold_at(rate, sales) { result.change.units == 0 }
  }

  pools = pool(sales)
  prove every rate: Int {
    if all_sold_at(rate, sales) {
      sold_total(pools.older) * area_total(pools.newer)
        == sold_total(pools.newer) * area_total(pools.older)
    }
  } by {
    if all_sold_at(rate, sales) {
      total_at(rate, pools.older)
      total_at(rate, pools.newer)
    }
  }

  compare(pools)
}

spec fn are_pools(pools: Pools, sales: [Sale]) -> Bool {
  (every sold in pools.older + pools.newer { sold.date is not none and sales.has(sold) })
    and every key: Text {
      are_halves(dated_in(key, pools.older), dated_in(key, pools.newer), dated_in(key, sales))
    }
}

// The dated sales of one neighborhood, however it's spelled.
spec fn dated_in(key: Text, sales: [Sale]) -> [Sale] {
  sales
    .filter(sold => sold.date is not none)
    .filter(sold => name_key(sold.home.neighborhood) == key)
}

// Each is half of the sales, and any that's left over falls between them.
spec fn are_halves(older: [Sale], newer: [Sale], sales: [Sale]) -> Bool {
  opaque

  any in_order: List<Sale> {
    is_permutation(in_order, sales)
      and is_in_order(in_order)
      and older == in_order[..sales.size / 2]
      and newer == in_order[sales.size - sales.size / 2..]
  }
}

spec fn is_in_order(sales: [Sale]) -> Bool {
  every later in 0..sales.size {
    every earlier in 0..later { not is_newer(sales[earlier], sales[later]) }
  }
}

fn pool(sales: [Sale]) -> Pools {
  claim are_pools(result, sales)

  dated = sales.filter(sold => sold.date is not none)
  var older = List<Sale>(), newer = List<Sale>()
  groups = dated.group_by(sold => name_key(sold.home.neighborhood))
  for name, neighbors in groups {
    invariant older.size == newer.size
    invariant every sold in older + newer { sold.date is not none and sales.has(sold) }
    invariant every key: Text {
      if _rest.has(key) or not groups.has(key) {
        dated_in(key, older).size == 0 and dated_in(key, newer).size == 0
      } else {
        are_halves(dated_in(key, older), dated_in(key, newer), dated_in(key, sales))
      }
    }

    halves = halve(neighbors)
    prove identical(neighbors, dated_in(name, sales))
    proof joins_one_neighborhood(older, halves.older, name)
    proof joins_one_neighborhood(newer, halves.newer, name)
    older.extend(halves.older)
    newer.extend(halves.newer)
  }

  prove every key: Text { groups.has(key) or dated_in(key, sales).size == 0 }
  prove every key: Text {
    groups.has(key) or are_halves(dated_in(key, older), dated_in(key, newer), dated_in(key, sales))
  } by {
    if not groups.has(key) {
      halves_of_none(dated_in(key, older), dated_in(key, newer), dated_in(key, sales))
    }
  }

  Pools { older, newer }
}

fn halve(sales: [Sale]) -> Pools {
  claim are_halves(result.older, result.newer, sales)
  claim every sold in result.older + result.newer { sales.has(sold) }

  in_order = sales.sorted_by(date_order)
  half = sales.size / 2
  Pools { older: in_order[..half], newer: in_order[sales.size - half..] }
}

fn compare(pools: Pools) -> Trend {
  claim follows_from(result, pools.older, pools.newer)

  (count, pooled) = (pools.older.size, pools.older.size + pools.newer.size)
  (older, newer) = (totals(pools.older), totals(pools.newer))

  // The pools are the same size, so this is the gap times `count`.
  months = newer.months - older.months
  if count == 0 or months < least_gap_months * count {
    return Trend { change: 0.0, pooled, finding: :unclear }
  }

  // In tenths of a percent, the change is exactly `part / whole`.
  part = (newer.price * older.area - older.price * newer.area) * 12_000 * count
  whole = older.price * newer.area * months
  rounded(part, whole, pooled)
}

fn rounded(part: i128, whole: i128, pooled: Int) -> Trend {
  require whole > 0
  claim is_limited_or_rounded(result, part, whole) and result.pooled == pooled

  is_limited = part.abs() > most_tenths * whole
  size = if is_limited { most_tenths } else { Int((2 * part.abs() + whole) / (2 * whole)) }
  Trend {
    change: Change.units(if part < 0 { -size } else { size }),
    pooled,
    finding: if is_limited { :limited } else { :shown },
  }
}

// Their products are too large for an Int.
data Totals { price: i128, area: i128, months: i128 }

fn totals(sales: [Sale]) -> Totals {
  claim result.price == sold_total(sales) and result.area == area_total(sales)
  claim result.months == month_total(sales)

  Totals {
    price: sales.sum(sold => Int(sold.sold_for)),
    area: sales.sum(sold => Int(sold.home.area)),
    months: sales.sum(month_number),
  }
}

fn month_number(sold: Sale) -> Int {
  date = sold.date else panic("only dated sales are pooled")
  12 * date.year + date.month
}

// Change anything about the sales held aside. So long as the same ones stay aside, the figure is
// the same. market.stet proves that the tree is then the same too.
pub proof fn held_sales_have_no_say_in_the_change(
  a: [Sale],
  b: [Sale],
  settings: Settings,
  held_by: HeldBy,
) {
  claim if study.ids_held_aside(a, settings, held_by) returns held
      and study.ids_held_aside(b, settings, held_by) returns still_held
      and study.differ_only_aside(a, b, held, still_held)
      and Trend.of(a, settings, held_by) returns first
      and Trend.of(b, settings, held_by) returns second {
    first == second
  }

  if study.ids_held_aside(a, settings, held_by) returns held
      and study.ids_held_aside(b, settings, held_by) returns still_held
      and study.differ_only_aside(a, b, held, still_held) {
    study.keeps_the_same(a, b, held, still_held)
  }
}

// The sales that were left out of the change are the ones that the tree then holds aside.
pub proof fn adjusting_keeps_the_same_aside(
  sales: [Sale],
  used: Market,
  settings: Settings,
  held_by: HeldBy,
) {
  claim if used.adjust(sales) returns adjusted
      and study.ids_held_aside(sales, settings, held_by) returns before
      and study.ids_held_aside(adjusted, settings, held_by) returns after {
    before == after
  }

  if used.adjust(sales) returns adjusted {
    prove identical(adjusted.map(date_order), sales.map(date_order))
  }
}
