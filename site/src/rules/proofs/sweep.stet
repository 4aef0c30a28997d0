part of sweep

spec fn gain_formula(left: Tally, right: Tally) -> Int {
  require left.count > 0 and right.count > 0

  gap = left.total * right.count - right.total * left.count
  gap * gap / (left.count * right.count * (left.count + right.count))
}

proof fn gain_is_error_removed(
  sales: [Sale],
  axis: Axis,
  threshold: Int,
  left: Tally,
  right: Tally,
) {
  require left.count > 0 and is_tally_of(left, left_of(sales, axis, threshold))
  require right.count > 0 and is_tally_of(right, right_of(sales, axis, threshold))
  claim gain_formula(left, right) == error_removed(sales, axis, threshold)

  (lower, upper) = (left_of(sales, axis, threshold), right_of(sales, axis, threshold))
  prove is_permutation(lower + upper, sales)
  prove sales.size == left.count + right.count
  prove price_sum(sales) == left.total + right.total
  prove sales.sum(sold => sold.price * sold.price)
    == lower.sum(sold => sold.price * sold.price) + upper.sum(sold => sold.price * sold.price)
  gap = left.total * right.count - right.total * left.count
  prove gap * gap
    == scaled_error(sales) * lower.size * upper.size
      - (scaled_error(lower) * upper.size + scaled_error(upper) * lower.size) * sales.size
}

// Once the sales are lined up, those on the left of a threshold are the first few.
proof fn divides_at(sales: [Sale], lined_up: [Sale], axis: Axis, threshold: Int, count: Int) {
  require is_permutation(lined_up, sales) and 0 <= count <= lined_up.size
  require every i in 0..count { axis.position(lined_up[i].home) <= threshold }
  require every i in count..lined_up.size { axis.position(lined_up[i].home) > threshold }
  claim left_of(sales, axis, threshold).size == count
  claim right_of(sales, axis, threshold).size == sales.size - count
  claim price_sum(left_of(sales, axis, threshold)) == price_sum(lined_up[..count])
  claim price_sum(right_of(sales, axis, threshold))
    == price_sum(sales) - price_sum(lined_up[..count])

  (first, rest) = (lined_up[..count], lined_up[count..])
  filter_none(rest, sold => axis.position(sold.home) <= threshold)
  prove left_of(lined_up, axis, threshold) == first
  prove right_of(lined_up, axis, threshold) == rest
  prove is_permutation(left_of(lined_up, axis, threshold), left_of(sales, axis, threshold))
  prove is_permutation(right_of(lined_up, axis, threshold), right_of(sales, axis, threshold))
}
