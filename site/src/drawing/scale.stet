// Turns amounts into positions and colors.
import ../rules/sale { Sale }

// Maps `low` to `start` and `high` to `end`, and everything else in proportion.
pub data Scale { low: F64, high: F64, start: F64, end: F64 }

pub fn Scale.at(self, amount: F64) -> F64 {
  share = if @high == @low { 0.5 } else { (amount - @low) / (@high - @low) }
  @start + share * (@end - @start)
}

// Prices are colored from 0, for cheap, to 1. The extremes are left out, so that one mansion
// doesn't make every other home the same color.
pub fn price_tints(sales: [Sale]) -> Scale {
  require sales.size > 0

  prices = sales.map(sold => F64(sold.price)).sorted()
  margin = prices.size / 20
  Scale { low: prices[margin], high: prices[prices.size - 1 - margin], start: 0.0, end: 1.0 }
}

pub fn Scale.tint(self, price: Int) -> F64 {
  (@at(F64(price)).clamp(0.0, 1.0) * 100.0).round() / 100.0
}

test "a scale with no width puts everything in the middle" {
  expect Scale { low: 10.0, high: 20.0, start: 100.0, end: 0.0 }.at(12.5) == 75.0
  expect Scale { low: 10.0, high: 10.0, start: 100.0, end: 0.0 }.at(10.0) == 50.0
}
