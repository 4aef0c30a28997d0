part of axis

// An item of a sorted list is within a threshold just when more items are than come before it.
proof fn counts_past(ranks: [Int], in_order: [Int], at: Int, threshold: Int) {
  require is_permutation(in_order, ranks) and 0 <= at < in_order.size
  require every i in 0..=at { in_order[i] <= in_order[at] }
  require every i in at..in_order.size { in_order[i] >= in_order[at] }
  claim (in_order[at] <= threshold) == (ranks.count(rank => rank <= threshold) > at)

  // Either all the items up to it are within the threshold, or none from it on is.
  if in_order[at] <= threshold {
    prove in_order[..at + 1].count(rank => rank <= threshold) == at + 1
  } else {
    count_join(in_order[..at], in_order[at..], rank => rank <= threshold)
  }
}
