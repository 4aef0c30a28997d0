import ./samples { Few, Sketch, eight_sales, from_sketches, numbered, squared_error }
import ./sale { Sale }
import ./tree { Limits }

fn moves(sales: [Sale], min_leaf: Few) -> List<Move> {
  grown = Tree.grow(sales, Limits { min_leaf, max_depth: 7 }) else panic("there are enough sales")
  steps(grown).map(step => step.move)
}

test "the most useful split comes first, and is pruned last" {
  expect moves(eight_sales(), 2)
    == [:plant, :split(1), :split(3), :split(2), :prune(2), :prune(3), :prune(1)]
}

test "a tree that can't be split has only its first step" {
  expect moves(eight_sales(), 5) == [:plant]
}

test "a weak fork takes the stronger ones beyond it when it's cut" {
  // Neither area nor age tells much alone, but together they tell everything.
  sales = numbered([
    (100, 1, 3, "Mill", 100),
    (100, 2, 3, "Mill", 900),
    (200, 1, 3, "Mill", 910),
    (200, 2, 3, "Mill", 110),
  ])
  expect moves(sales, 1) == [:plant, :split(1), :split(2), :split(3), :prune(1)]
}

fn error_with(grown: Tree, open: OpenForks) -> F64 {
  grown.leaves(open).sum(leaf => squared_error(leaf.sales))
}

// How much error each leaf that's lost would put back, if this fork were cut.
fn cost_of_cut(grown: Tree, open: OpenForks, id: NodeId) -> F64 {
  cut = open.filter(other => other != id)
  leaves_lost = grown.leaves(open).size - grown.leaves(cut).size
  (error_with(grown, cut) - error_with(grown, open)) / F64(leaves_lost)
}

test "no other move would have been better" (sketches: List<Sketch>) {
  grown = Tree.grow(from_sketches(sketches), Limits { min_leaf: 1, max_depth: 4 }) else return
  taken = steps(grown)
  expect taken[taken.size - 1].open.is_empty()

  for i in 1..taken.size {
    (before, after) = (taken[i - 1].open, taken[i].open)
    expect grown.leaves(after).size == after.size + 1
    if taken[i].move is :prune(cut) {
      expect before.all(
        id => cost_of_cut(grown, before, cut) < cost_of_cut(grown, before, id) + 1.01
      )
      continue
    }

    for leaf in grown.leaves(before) {
      var other = copy before
      other.add(leaf.id)
      expect error_with(grown, after) < error_with(grown, other) + 1.01
    }
  }
}
