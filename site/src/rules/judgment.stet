// Whether a tree's prices run high or low on the sales held aside, and by how much they usually
// miss.
import ./sale { Price, Sale, price_sum }
import ./study { Study }
import ./tree { Node, OpenForks, Tree, leaf_reached }

part proofs/judgment

// Both are in tenths of a percent. The lean is negative if the tree's prices are low.
pub data Judgment { lean: Int, median_miss: Int }

// The size of a miss, which is `size / price` of the sale's own price.
data Miss { size: Int, price: Price } where 0 <= size <= sale.highest_price

// Whether `part / whole` is this many tenths of a percent, to the nearest. A half is rounded up.
spec fn is_in_tenths(tenths: Int, part: Int, whole: Int) -> Bool {
  -whole < 2 * (tenths * whole - 1_000 * part) <= whole
}

pub spec fn is_lean(lean: Int, sales: [Sale], root: Node, open: OpenForks) -> Bool {
  compares(lean, sales.sum(sold => leaf_reached(root, sold.home, open).price), price_sum(sales))
}

spec fn compares(lean: Int, suggested: Int, own: Int) -> Bool {
  is_in_tenths(lean.abs(), (suggested - own).abs(), own)
    and if suggested < own { lean <= 0 } else { lean >= 0 }
}

// Whether the first miss is a smaller share of its own sale's price. The shares stay exact
// fractions, so that one that's just on a half is rounded as it should be.
fn is_smaller(a: Miss, b: Miss) -> Bool { a.size * b.price < b.size * a.price }

// In order of their shares, this miss could come after just that many of them.
spec fn has_rank(miss: Miss, rank: Int, misses: [Miss]) -> Bool {
  misses.count(other => other.size * miss.price < miss.size * other.price) <= rank
    and rank < misses.count(other => other.size * miss.price <= miss.size * other.price)
}

// It's the average of the middle two shares, which of an odd number are the same.
spec fn is_median(tenths: Int, misses: [Miss]) -> Bool {
  any low in misses {
    any high in misses {
      has_rank(low, (misses.size - 1) / 2, misses)
        and has_rank(high, misses.size / 2, misses)
        and is_in_tenths(
          tenths,
          low.size * high.price + high.size * low.price,
          2 * low.price * high.price,
        )
    }
  }
}

// These are the sales' own misses, with each sale priced as a listing would be.
spec fn are_misses(misses: [Miss], sales: [Sale], root: Node, open: OpenForks) -> Bool {
  misses.size == sales.size and every i, sold in sales {
    misses[i].price == sold.price
      and misses[i].size == (leaf_reached(root, sold.home, open).price - sold.price).abs()
  }
}

// Returns none if no sale is held aside.
pub fn judge(study: Study, open: OpenForks) -> Judgment? {
  claim (result is none) == study.held_aside.is_empty()
  claim if result is some(found) {
    is_lean(found.lean, study.held_aside, study.tree.root, open) and any misses: List<Miss> {
      are_misses(misses, study.held_aside, study.tree.root, open)
        and is_median(found.median_miss, misses)
    }
  }

  sales = study.held_aside
  if sales.is_empty() { return none }

  prices = sales.map(sold => study.tree.leaf_for(sold.home, open).price)
  misses = List.filled_by(sales.size, i => {
    Miss { size: (prices[i] - sales[i].price).abs(), price: sales[i].price }
  })

  prove prices.sum() == sales.sum(sold => leaf_reached(study.tree.root, sold.home, open).price)
  Judgment { lean: lean_of(prices.sum(), sale.total_price(sales)), median_miss: median(misses) }
}

fn lean_of(suggested: Int, own: Int) -> Int {
  require own > 0
  claim compares(result, suggested, own)

  size = in_tenths((suggested - own).abs(), own)
  if suggested < own { -size } else { size }
}

fn median(misses: [Miss]) -> Int {
  require misses.size > 0
  claim is_median(result, misses)

  var in_order = List<Miss>()
  in_order.extend(misses)
  in_order.sort_with(is_smaller)
  proof ranks_by_place(misses, in_order, (misses.size - 1) / 2)
  proof ranks_by_place(misses, in_order, misses.size / 2)
  (low, high) = (in_order[(in_order.size - 1) / 2], in_order[in_order.size / 2])
  in_tenths(low.size * high.price + high.size * low.price, 2 * low.price * high.price)
}

fn in_tenths(part: i128, whole: i128) -> Int {
  require part >= 0 and whole > 0
  claim is_in_tenths(result, part, whole)

  Int((2_000 * part + whole) / (2 * whole))
}
