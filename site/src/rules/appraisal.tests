import ./samples { Sketch, eight_sales, from_sketches }
import ./tree { Limits }

fn appraised(home: Home, open: [Int]) -> Appraisal {
  grown =
    Tree.grow(eight_sales(), Limits { min_leaf: 2, max_depth: 7 }) else panic("there are enough")
  appraise(grown, home, Set.of(open))
}

test "a listing's answers lead to its price" {
  found = appraised(Home { area: 2_100, age: 10, rooms: 4, neighborhood: "Park" }, [1, 2, 3])
  expect found.turns.map(turn => (turn.question.threshold, turn.is_yes, turn.price))
    == [(1_650, false, 610_000), (32, true, 710_000)]
  expect found.leaf.price == 710_000 and found.unfamiliar.is_empty()
}

test "the most similar sale comes first" {
  // The distances are 62 + 181 + 500, 187 + 363 + 250, 62 + 636 + 250 and 312 + 454 + 500.
  found = appraised(Home { area: 2_100, age: 40, rooms: 4, neighborhood: "Park" }, [1])
  expect found.comparables.map(sold => sold.id) == [1, 5, 3, 7]
}

test "a listing that's unlike every sale is still priced, and is marked" {
  found = appraised(Home { area: 9_000, age: 60, rooms: 2, neighborhood: "Moor" }, [1, 2, 3])
  expect found.leaf.price == 510_000 and found.unfamiliar == [:area, :rooms, :neighborhood]
}

test "each turn is the listing's own answer" (sketches: List<Sketch>, listing: Sketch) {
  grown = Tree.grow(from_sketches(sketches), Limits { min_leaf: 1, max_depth: 4 }) else return
  home = from_sketches([listing])[0].home
  found = appraise(grown, home, Set.of(List.filled_by(15, i => i + 1)))
  expect found.turns.size == found.leaf.depth
  expect found.turns.all(turn => turn.is_yes == turn.question.sends_left(home))
}
