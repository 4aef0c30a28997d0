import ./samples { Sketch, from_sketches, holding, numbered }

fn holding_half(sales: [Sale]) -> Study? { Study.of(sales, holding(50), held_by: :latest) }

// The lean and the median miss of a tree that gives every sale the one price.
fn judged(suggested: Price, own: [Price]) -> (Int, Int)? {
  prices = List.filled(own.size, suggested) + own
  grown = try holding_half(numbered(prices.map(price => (900, 1, 3, "Fen", price))))
  judge(grown, Set()).map(found => (found.lean, found.median_miss))
}

test "the lean compares totals, and the median miss is of shares of each sale's own price" {
  // The misses are 100%, 20% and 50%, and the totals are 300 and 375.
  expect judged(100, [50, 125, 200]) == (-200, 500)

  // With 25% too, the middle two are 25% and 50%. The totals are 400 and 455.
  expect judged(100, [50, 125, 200, 80]) == (-121, 375)
  expect judged(100, [80]) == (250, 250) and judged(100, [90, 110]) == (0, 101)
}

test "half a tenth is rounded away from zero, and only at the end" {
  expect judged(2_001, [2_000]) == (1, 1) and judged(1_999, [2_000]) == (-1, 1)

  // These misses are 0.06% and 0.02%, which would average 0.05% if each were rounded first.
  expect judged(100_000, [99_940, 100_020]) == (0, 0)
}

test "the largest misses don't overflow" {
  expect judged(sale.highest_price, List.filled(5_000, 1)) == (999_999_998_000, 999_999_998_000)
  expect judged(1, List.filled(5_000, sale.highest_price)) == (-1_000, 1_000)
}

test "at every step, both figures are what a calculator would give" (sketches: List<Sketch>) {
  grown = holding_half(from_sketches(sketches)) else return
  for step in grown.steps {
    found = judge(grown, step.open) else panic("half the sales are held aside")
    pairs = grown.held_aside.map(sold => {
      (F64(grown.tree.leaf_for(sold.home, step.open).price), F64(sold.price))
    })

    lean = pairs.sum(pair => pair.0) / pairs.sum(pair => pair.1) - 1.0
    expect (F64(found.lean) - 1_000.0 * lean).abs() < 0.500_001

    var shares = pairs.map(((suggested, own)) => (suggested - own).abs() / own)
    shares.sort_with((a, b) => a < b)
    while shares.size > 2 { shares = copy shares[1..shares.size - 1] }
    expect (F64(found.median_miss) - 1_000.0 * shares.sum() / F64(shares.size)).abs() < 0.500_001
  }
}
