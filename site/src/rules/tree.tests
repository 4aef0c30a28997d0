import ./samples { Few, Sketch, eight_sales, from_sketches }

fn small_tree(min_leaf: MinLeaf, max_depth: Depth) -> Tree {
  Tree.grow(eight_sales(), Limits { min_leaf, max_depth }) else panic("there are enough sales")
}

fn prices(tree: Tree, open: [NodeId]) -> List<Int> {
  tree.leaves(Set.of(open)).map(leaf => leaf.price)
}

test "the leaves follow the forks that are open" {
  tree = small_tree(2, 7)
  expect prices(tree, []) == [385_000]
  expect prices(tree, [1]) == [160_000, 610_000]
  expect prices(tree, [1, 3]) == [160_000, 710_000, 510_000]
  expect prices(tree, [1, 2, 3]) == [110_000, 210_000, 710_000, 510_000]
  expect prices(tree, [2, 3]) == [385_000]
}

test "growth stops at either limit" {
  everything = List.filled_by(255, i => i + 1)
  expect prices(small_tree(1, 7), everything).size == 8
  expect prices(small_tree(1, 2), everything).size == 4
  expect prices(small_tree(3, 7), everything).size == 2
  expect prices(small_tree(8, 7), everything).size == 1
  expect Tree.grow(eight_sales(), Limits { min_leaf: 9, max_depth: 7 }) is none
}

test "a home on a threshold goes left" {
  tree = small_tree(2, 7)
  home = Home { area: 1_650, age: 0, rooms: 3, neighborhood: "Park" }
  expect tree.leaf_for(home, Set.of([1])).price == 160_000
  expect tree.leaf_for(Home { ..home, area: 1_651 }, Set.of([1])).price == 610_000
}

test "each sale is in one leaf, and no two leaves share an id" (
  sketches: List<Sketch>,
  min_leaf: Few,
  closed: Set<Few>,
) {
  sales = from_sketches(sketches)
  tree = Tree.grow(sales, Limits { min_leaf, max_depth: 4 }) else return
  open = Set.of(List.filled_by(15, i => i + 1).filter(id => not closed.any(n => n + 1 == id)))
  leaves = tree.leaves(open)
  expect sales.all(sold => leaves.count(leaf => leaf.sales.has(sold)) == 1)
  expect leaves.all(leaf => leaf.sales.all(sold => tree.leaf_for(sold.home, open) == leaf))
  expect Set.of(leaves.map(leaf => leaf.id)).size == leaves.size
}
