import ../rules/samples { Few, Sketch, eight_sales, from_sketches }

test "a cut is the fall in typical error, and a side that's too small is marked" {
  area = plots(eight_sales(), 3)[0]
  expect area.marks.map(mark => mark.is_permitted) == [false, false, true, true, true, false, false]
  expect area.best == 3 and area.marks[3].cut.to_fixed(0) == "159007"
  expect area.nearest_mark(1_430.0) == 2 and area.nearest_mark(1_470.0) == 3
}

test "the tree's split is the highest permitted mark of all" (
  sketches: List<Sketch>,
  min_leaf: Few,
) {
  sales = from_sketches(sketches)
  chosen = split.best_split(sales, min_leaf) else return
  all_plots = plots(sales, min_leaf)
  winner = all_plots[Int(chosen.question.axis.feature)]
  peak = winner.marks[winner.best else panic("the winner has a best mark")]
  expect winner.question(peak) == chosen.question
  expect all_plots.all(
    plot => plot.marks.all(mark => not mark.is_permitted or mark.cut <= peak.cut)
  )
}
