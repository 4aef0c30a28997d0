import ./sale { Feature, Home }
import ./samples { Sketch, eight_sales, from_sketches, numbered, squared_error }

test "a threshold is tried halfway across each gap" {
  sales = eight_sales()
  trials = sweep(sales, Axis(:area, sales))
  expect trials.map(trial => trial.threshold) == [1_050, 1_150, 1_250, 1_650, 2_100, 2_300, 2_500]

  // Each of the eight prices moves $225,000 closer, from $385,000 to $160,000 or $610,000.
  expect trials[3].left.average() == 160_000.0 and trials[3].right.average() == 610_000.0
  expect trials[3].gain == 8 * 225_000 * 225_000
}

test "homes that tie are never parted" {
  sales = eight_sales()
  trials = sweep(sales, Axis(:rooms, sales))
  expect trials.map(trial => (trial.threshold, trial.left.count)) == [(3, 2), (4, 6)]
}

test "neighborhoods are ranked by average price, and a new one follows the larger side" {
  sales = numbered([
    (900, 1, 3, "Bay", 900),
    (900, 1, 3, "Mill", 300),
    (900, 1, 3, "Mill", 300),
    (900, 1, 3, "Mill", 300),
    (900, 1, 3, "Fen", 200),
  ])
  line = Axis(:neighborhood, sales)
  expect line.neighborhoods == ["Fen", "Mill", "Bay"]

  stranger = Home { area: 900, age: 1, rooms: 3, neighborhood: "Moor" }
  expect line.is_stranger(stranger) and not line.is_stranger(sales[0].home)
  expect not axis.Question { axis: line, threshold: 0 }.sends_left(stranger)
  expect axis.Question { axis: line, threshold: 1 }.sends_left(stranger)
}

test "a gain is the fall in squared error" (sketches: List<Sketch>, feature: Feature) {
  sales = from_sketches(sketches)
  line = Axis(feature, sales)
  for trial in sweep(sales, line) {
    left = sales.filter(sold => line.position(sold.home) <= trial.threshold)
    right = sales.filter(sold => line.position(sold.home) > trial.threshold)
    fall = squared_error(sales) - squared_error(left) - squared_error(right)
    expect (F64(trial.gain) - fall).abs() < 1.01
  }
}
