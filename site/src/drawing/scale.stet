// Turns amounts into positions and colors.
import ../rules/sale { Sale }
import ../words

// Maps `low` to `start` and `high` to `end`, and everything else in proportion.
pub data Scale { low: F64, high: F64, start: F64, end: F64 }

pub fn Scale.at(self, amount: F64) -> F64 {
  share = if @high == @low { 0.5 } else { (amount - @low) / (@high - @low) }
  @start + share * (@end - @start)
}

pub fn Scale.inverse(self) -> Scale { Scale { low: @start, high: @end, start: @low, end: @high } }

// Prices are colored from 0, for cheap, to 1. The extremes are left out, so that one mansion
// doesn't make every other home the same color.
pub fn price_tints(sales: [Sale]) -> Scale {
  require sales.size > 0

  prices = sales.map(sold => F64(sold.price)).sorted()
  margin = prices.size / 20
  Scale { low: prices[margin], high: prices[prices.size - 1 - margin], start: 0.0, end: 1.0 }
}

pub fn Scale.tint(self, price: Int) -> F64 {
  (@at(F64(price)).clamp(0.0, 1.0) * 100.0).round() / 100.0
}

test "a scale with no width puts everything in the middle" {
  expect Scale { low: 10.0, high: 20.0, start: 100.0, end: 0.0 }.at(12.5) == 75.0
  expect Scale { low: 10.0, high: 10.0, start: 100.0, end: 0.0 }.at(10.0) == 50.0
}

// Round amounts, evenly spaced, from at or below `low` to at or above `high`. There are at least
// two, and they're at least `finest` apart.
fn round_ticks(low: F64, high: F64, most_gaps: Int, finest: F64 = 1.0) -> List<F64> {
  var power = finest
  loop {
    for factor in [1.0, 2.0, 5.0] {
      spacing = factor * power
      first = (low / spacing).floor()
      gaps = ((high / spacing).ceil() - first).to_int_clamped(1, most_gaps + 1)
      if gaps <= most_gaps {
        return List.filled_by(gaps + 1, i => (first + F64(i)) * spacing)
      }
    }

    power *= 10.0
  }
}

expect round_ticks(61_000.0, 223_000.0, 4) == [50_000.0, 100_000.0, 150_000.0, 200_000.0, 250_000.0]
expect round_ticks(0.0, 0.0, 4) == [0.0, 1.0]

pub fn Scale.ticks_within(self, most_gaps: Int) -> List<F64> {
  round_ticks(@low, @high, most_gaps).filter(tick => @low <= tick <= @high)
}

// Ticks that a short label such as "$412k" can name exactly.
pub fn dollar_ticks(low: F64, high: F64) -> List<F64> {
  round_ticks(low, high, 5, finest: words.short_dollars_step(high))
}

// Its ends are rounded outward, so that it has a dollar tick however close the amounts are.
pub fn Scale.of_dollars(amounts: [F64], start: F64, end: F64) -> Scale {
  (low, high) = (amounts.min() else 0.0, amounts.max() else 0.0)
  step = words.short_dollars_step(high)
  Scale { low: (low / step).floor() * step, high: (high / step).ceil() * step, start, end }
}

// A scale that runs from the first tick to the last.
pub fn Scale.across(ticks: [F64], start: F64, end: F64) -> Scale {
  Scale { low: ticks[0], high: ticks[ticks.size - 1], start, end }
}

// The points of an SVG polyline.
pub fn polyline(points: [(F64, F64)]) -> Text {
  points.map(((x, y)) => "{x.to_fixed(1)},{y.to_fixed(1)}").join(" ")
}
