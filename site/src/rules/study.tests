import ./pasted
import ./samples { Sketch, eight_sales, from_sketches }

fn holding(held_percent: Percent, draw: Int = 1) -> Settings {
  Settings { limits: Limits { min_leaf: 1, max_depth: 4 }, held_percent, draw }
}

test "the share that's held aside is rounded to the nearest sale" {
  expect held_ids(200, holding(25)).size == 50
  expect held_ids(10, holding(25)).size == 3
  expect held_ids(9, holding(25)).size == 2
  expect held_ids(200, holding(0)).is_empty()
  expect held_ids(0, holding(50)).is_empty()
}

test "another draw holds other sales aside" {
  expect held_ids(200, holding(25, draw: 1)) != held_ids(200, holding(25, draw: 2))
}

test "the minimum size counts only the sales that are used for growing" {
  settings = Settings { ..holding(50), limits: Limits { min_leaf: 5, max_depth: 4 } }
  expect Study.of(eight_sales(), settings) is none
  expect Study.of(eight_sales(), Settings { ..settings, held_percent: 25 })?.held_aside.size == 2
}

test "wild sales that are held aside change nothing" (sketches: List<Sketch>, draw: u8) {
  (sales, settings) = (from_sketches(sketches), holding(40, draw: draw))
  first = Study.of(sales, settings) else return

  home = sale.Home { area: 99_999, age: 999, rooms: 99, neighborhood: "Ward 1" }
  changed = sales.map(sold => if first.held_aside.has(sold) {
    Sale { id: sold.id, home, price: 999_999_999 }
  } else {
    sold
  })

  second = Study.of(changed, settings) else panic("there are as many sales as before")
  expect first.tree == second.tree and first.steps == second.steps
}

// A neighborhood is spelled as it first was, and that may have been in a sale that's held aside.
test "the spelling in a sale that's held aside doesn't settle a tie" {
  settings = holding(25, draw: 4)
  expect held_ids(5, settings) == Set.of([1])

  rest = ",1\n9,1,1,Bay,100\n9,1,1,Fen,100\n9,1,1,Ash,50\n9,1,1,Mill,900"
  lefts = ["Bay", "bay"].map(spelling => {
    sales = pasted.read("9,1,1,{spelling}{rest}").sales
    in_pairs = Settings { ..settings, limits: Limits { min_leaf: 2, max_depth: 1 } }
    grown = Study.of(sales, in_pairs) else panic("there are enough sales")
    grown.tree.leaves(Set.of([1]))[0].sales.map(sold => sold.id)
  })

  expect lefts == [[2, 4], [2, 4]]
}
