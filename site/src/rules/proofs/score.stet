part of score

spec fn is_measure_of(misses: Misses, node: Node, sales: [Sale]) -> Bool {
  misses.id == node.group.id
    and misses.total == sales.sum(sold => squared_miss(sold, node.group.price))
    and match node.end {
      :tip => misses.sides is :tip
      :fork(split, left, right) => misses.sides is :fork(on_left, on_right)
        and is_measure_of(on_left, left, sales.filter(sold => split.question.sends_left(sold.home)))
        and is_measure_of(
          on_right,
          right,
          sales.filter(sold => not split.question.sends_left(sold.home)),
        )
    }
}

spec fn leaf_total(misses: Misses, open: OpenForks) -> Int {
  match misses.sides {
    :fork(left, right) if open.has(misses.id) => leaf_total(left, open) + leaf_total(right, open)
    else => misses.total
  }
}

// Adding up leaf by leaf gives the same as adding up sale by sale.
proof fn leaves_add_up(misses: Misses, node: Node, sales: [Sale], open: OpenForks) {
  require is_measure_of(misses, node, sales)
  claim leaf_total(misses, open) == total_miss(sales, node, open)

  if node.end is :fork(split, left, right)
      and misses.sides is :fork(on_left, on_right)
      and open.has(misses.id) {
    lower = sales.filter(sold => split.question.sends_left(sold.home))
    upper = sales.filter(sold => not split.question.sends_left(sold.home))
    leaves_add_up(on_left, left, lower, open)
    leaves_add_up(on_right, right, upper, open)
    sum_same(
      lower,
      sold => squared_miss(sold, leaf_reached(node, sold.home, open).price),
      sold => squared_miss(sold, leaf_reached(left, sold.home, open).price),
    )
    sum_same(
      upper,
      sold => squared_miss(sold, leaf_reached(node, sold.home, open).price),
      sold => squared_miss(sold, leaf_reached(right, sold.home, open).price),
    )
  } else {
    sum_same(
      sales,
      sold => squared_miss(sold, leaf_reached(node, sold.home, open).price),
      sold => squared_miss(sold, node.group.price),
    )
  }
}
