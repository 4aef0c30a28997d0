import ./samples { Sketch, eight_sales, from_sketches, numbered, squared_error }

fn asked(sales: [Sale], min_leaf: MinLeaf) -> (Feature, Int)? {
  best_split(sales, min_leaf).map(split => (split.question.axis.feature, split.question.threshold))
}

test "the best of all four features wins" {
  sales = eight_sales()
  expect asked(sales, 1) == some((Feature.area, 1_650))
  expect asked(sales.filter(sold => sold.home.area < 1_650), 1) == some((Feature.neighborhood, 0))
  expect asked(sales.filter(sold => sold.home.area > 1_650), 1) == some((Feature.age, 32))
}

test "a better split is passed over if it would leave too few sales" {
  sales = numbered([
    (100, 1, 1, "Mill", 10),
    (200, 1, 1, "Mill", 10),
    (300, 1, 1, "Mill", 10),
    (400, 1, 1, "Mill", 900),
  ])
  expect asked(sales, 1) == some((Feature.area, 350))
  expect asked(sales, 2) == some((Feature.area, 250))
  expect asked(sales, 3) is none
}

test "there's no split of no sales, of equal prices or of identical homes" {
  expect asked([], 1) is none
  expect asked(numbered([(100, 1, 1, "Mill", 50), (200, 2, 2, "Park", 50)]), 1) is none
  expect asked(numbered([(100, 1, 1, "Mill", 50), (100, 1, 1, "Mill", 90)]), 1) is none
}

test "a tie goes to the earlier feature, and then to the lower threshold" {
  sales = numbered([(100, 1, 1, "A", 10), (200, 2, 2, "B", 20), (300, 3, 3, "C", 30)])
  expect asked(sales, 1) == some((Feature.area, 150))
}

// Only thresholds along the ranking are tried, which is known to be enough when any size will do.
test "no grouping of neighborhoods beats the best split" (
  sketches: List<Sketch>,
  chosen: Set<samples.Few>,
) {
  sales = from_sketches(sketches)
  names = Set.of(chosen.map(number => "Ward {number}"))
  left = sales.filter(sold => names.has(sold.home.neighborhood))
  right = sales.filter(sold => not names.has(sold.home.neighborhood))
  fall = squared_error(sales) - squared_error(left) - squared_error(right)
  expect fall < F64(best_split(sales, 1)?.gain else 0) + 1.01
}
