// Works out the market change that the sales themselves show.
import unicode { name_key }
import ./market { Change }
import ./sale { Sale }
import ./study { HeldBy, Settings }

// The change is 0% if the sales can't show one, and 30% either way if it's limited.
pub type Finding = shown | limited | unclear

// `pooled` counts the sales in both pools.
pub data Trend { change: Change, pooled: Int, finding: Finding }

// The older and the newer half of each neighborhood's dated sales.
data Pools { older: List<Sale>, newer: List<Sale> }

pub const least_gap_months = 3
const most_tenths = 300

// The change moves every price in the tree, so the sales held aside are left out of it.
pub fn Trend.of(sales: [Sale], settings: Settings, held_by: HeldBy) -> Trend {
  held = study.ids_set_aside(sales, settings, held_by)
  compare(pool(sales.filter(sold => not held.has(sold.id))))
}

fn pool(sales: [Sale]) -> Pools {
  dated = sales.filter(sold => sold.date is not none)
  var older = List<Sale>(), newer = List<Sale>()
  for _, neighbors in dated.group_by(sold => name_key(sold.home.neighborhood)) {
    in_order = neighbors.sorted_by(sold => (study.day_of(sold), sold.id))
    half = in_order.size / 2
    older.extend(in_order[..half])
    newer.extend(in_order[in_order.size - half..])
  }

  Pools { older, newer }
}

fn compare(pools: Pools) -> Trend {
  (count, pooled) = (pools.older.size, pools.older.size + pools.newer.size)
  (older, newer) = (totals(pools.older), totals(pools.newer))

  // The pools are the same size, so this is the gap times `count`.
  months = newer.months - older.months
  if count == 0 or months < least_gap_months * count {
    return Trend { change: 0.0, pooled, finding: :unclear }
  }

  // In tenths of a percent, the change is exactly `part / whole`.
  part = (newer.price * older.area - older.price * newer.area) * 12_000 * count
  whole = older.price * newer.area * months
  size = Int(min((2 * part.abs() + whole) / (2 * whole), most_tenths))
  Trend {
    change: Change.units(if part < 0 { -size } else { size }),
    pooled,
    finding: if part.abs() > most_tenths * whole { :limited } else { :shown },
  }
}

// Their products are too large for an Int.
data Totals { price: i128, area: i128, months: i128 }

fn totals(sales: [Sale]) -> Totals {
  Totals {
    price: sales.sum(sold => Int(sold.sold_for)),
    area: sales.sum(sold => Int(sold.home.area)),
    months: sales.sum(month_number),
  }
}

fn month_number(sold: Sale) -> Int {
  date = sold.date else panic("only dated sales are pooled")
  12 * date.year + date.month
}
