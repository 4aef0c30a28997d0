// Slides a threshold along one axis, and measures how much each split would cut the pricing error.
import ./axis { Axis }
import ./sale { Sale, price_sum }

part proofs/sweep

pub data Tally { count: Int, total: Int }

pub fn Tally.average(self) -> F64 { F64(@total) / F64(@count) }

// One threshold that was tried. `gain` is the squared error that it removes, in square dollars.
pub data Trial { threshold: Int, left: Tally, right: Tally, gain: i128 }

pub spec fn left_of(sales: [Sale], axis: Axis, threshold: Int) -> [Sale] {
  sales.filter(sold => axis.position(sold.home) <= threshold)
}

pub spec fn right_of(sales: [Sale], axis: Axis, threshold: Int) -> [Sale] {
  sales.filter(sold => axis.position(sold.home) > threshold)
}

// The squared error of pricing these sales at their average, times how many there are.
pub spec fn scaled_error(sales: [Sale]) -> Int {
  sales.size * sales.sum(sold => sold.price * sold.price) - price_sum(sales) * price_sum(sales)
}

// The squared error before a split, less that of its two sides, rounded down to a whole number.
pub spec fn error_removed(sales: [Sale], axis: Axis, threshold: Int) -> Int {
  opaque

  (left, right) = (left_of(sales, axis, threshold), right_of(sales, axis, threshold))
  if left.size == 0 or right.size == 0 { return 0 }

  before = scaled_error(sales) * left.size * right.size
  after = (scaled_error(left) * right.size + scaled_error(right) * left.size) * sales.size
  (before - after) / (left.size * right.size * sales.size)
}

pub spec fn is_tally_of(tally: Tally, sales: [Sale]) -> Bool {
  tally.count == sales.size and tally.total == price_sum(sales)
}

pub spec fn is_true_trial(trial: Trial, sales: [Sale], axis: Axis) -> Bool {
  is_tally_of(trial.left, left_of(sales, axis, trial.threshold))
    and is_tally_of(trial.right, right_of(sales, axis, trial.threshold))
    and trial.gain == error_removed(sales, axis, trial.threshold)
}

// Whether this threshold leaves a side empty, or else divides the sales just as some trial does.
pub spec fn is_covered(threshold: Int, trials: [Trial], sales: [Sale], axis: Axis) -> Bool {
  (left, right) = (left_of(sales, axis, threshold), right_of(sales, axis, threshold))
  left.size == 0 or right.size == 0 or any trial in trials {
    trial.left.count == left.size
      and trial.right.count == right.size
      and trial.gain == error_removed(sales, axis, threshold)
  }
}

// Tries a threshold halfway across each gap between two sales, from the lowest to the highest.
pub fn sweep(sales: [Sale], axis: Axis) -> List<Trial> {
  claim every trial in result { is_true_trial(trial, sales, axis) }
  claim every threshold: Int { is_covered(threshold, result, sales, axis) }

  if sales.is_empty() { return [] }

  lined_up = sales.sorted_by(sold => axis.position(sold.home))
  total = sale.total_price(sales)
  var trials = List<Trial>(), passed = 0
  for count in 1..lined_up.size {
    invariant passed == price_sum(lined_up[..count - 1])
    invariant every trial in trials { is_true_trial(trial, sales, axis) }
    invariant every other: Int {
      if other < axis.position(lined_up[count - 1].home) { is_covered(other, trials, sales, axis) }
    }

    passed += lined_up[count - 1].price
    below = axis.position(lined_up[count - 1].home)
    above = axis.position(lined_up[count].home)
    if below == above { continue }

    threshold = below + (above - below) / 2
    left = Tally { count, total: passed }
    right = Tally { count: sales.size - count, total: total - passed }
    trial = Trial { threshold, left, right, gain: gain(left, right) }
    prove every other in below..above {
      is_true_trial(Trial { ..trial, threshold: other }, sales, axis)
    } by {
      divides_at(sales, lined_up, axis, other, count)
      gain_is_error_removed(sales, axis, other, left, right)
    }

    trials.push(trial)
  }

  trials
}

// The sums of squares cancel out of `error_removed`, so counts and totals are all that it takes.
fn gain(left: Tally, right: Tally) -> i128 {
  require left.count > 0 and right.count > 0
  claim result == gain_formula(left, right)

  gap = i128(left.total) * right.count - i128(right.total) * left.count
  gap * gap / (i128(left.count) * right.count * (left.count + right.count))
}
