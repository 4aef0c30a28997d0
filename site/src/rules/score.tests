import ./samples { Sketch, eight_sales, from_sketches, numbered }
import ./split
import ./study { Percent, Settings }
import ./tree { Limits, OpenForks }

fn study_of(sales: [Sale], min_leaf: split.MinLeaf, held_percent: Percent) -> Study? {
  Study.of(sales, Settings { limits: Limits { min_leaf, max_depth: 5 }, held_percent, draw: 1 })
}

test "the error falls as the tree grows, and rises as it's pruned" {
  scored = scores(study_of(eight_sales(), 2, 0) else panic("there are enough sales"))
  expect scored.map(score => score.leaves) == [1, 2, 3, 4, 3, 2, 1]

  // With four leaves, every price is $10,000 out. With two, half are off by 50 ± 10 and half by 100
  // ± 10.
  expect scored[3].growing == 10_000.0
  expect scored[1].growing.to_fixed(0) == "79687"
  expect scored.all(score => score.held_aside is none) and best_step(scored) is none
}

fn plain_error(study: Study, open: OpenForks, sales: [Sale]) -> F64 {
  misses = sales.map(sold => F64(study.tree.leaf_for(sold.home, open).price - sold.price))
  (misses.sum(miss => miss * miss) / F64(sales.size)).sqrt()
}

test "a score is what pricing each sale as a listing would give" (sketches: List<Sketch>) {
  grown = study_of(from_sketches(sketches), 1, 40) else return
  for i, score in scores(grown) {
    open = grown.steps[i].open
    expect score.leaves == open.size + 1
    expect (score.growing - plain_error(grown, open, grown.tree.root.group.sales)).abs() < 0.001
    expect (score.held_aside is none) == grown.held_aside.is_empty()
    if score.held_aside is some(error) {
      expect (error - plain_error(grown, open, grown.held_aside)).abs() < 0.001
    }
  }
}

test "on the sales that it uses, a split never raises the error and a cut never lowers it" (
  sketches: List<Sketch>,
) {
  // Prices of a few dollars are where rounding a leaf's price matters most.
  sales = from_sketches(sketches).map(sold => Sale { ..sold, price: sold.price / 10_000 })
  grown = study_of(sales, 1, 20) else return
  scored = scores(grown)
  for i in 1..scored.size {
    (before, after) = (scored[i - 1].growing, scored[i].growing)
    expect if grown.steps[i].move is :split(_) { after <= before } else { after >= before }
  }
}

test "the largest misses are added up exactly" {
  sales = numbered([(9, 1, 1, "Mill", 1), (9, 1, 1, "Mill", 999_999_999)])
  many = List.filled_by(100, i => Sale { ..sales[i % 2], id: i + 1 })
  expect scores(study_of(many, 1, 0) else panic("there are enough sales"))[0].growing.to_fixed(3)
    == "499999999.000"
}

fn best_of(rows: [(Int, TypicalError)]) -> Size? {
  best_step(rows.map(((leaves, error)) => Score { leaves, growing: 0.0, held_aside: error }))
}

test "the best step has the lowest error, then the fewest leaves, and then comes last" {
  expect best_of([(1, 9.0), (2, 5.0), (3, 4.0), (2, 6.0), (1, 9.0)]) == 2
  expect best_of([(1, 9.0), (2, 4.0), (3, 4.0), (1, 9.0)]) == 1
  expect best_of([(1, 9.0), (2, 4.0), (3, 5.0), (2, 4.0), (1, 9.0)]) == 3
}
