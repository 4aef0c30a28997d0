part of judgment

// No miss from a place on is smaller than the one that's there, and none up to it is larger.
proof fn ranks_by_place(misses: [Miss], in_order: [Miss], at: Int) {
  require is_permutation(in_order, misses)
    and in_order.sorted(is_smaller)
    and 0 <= at < in_order.size
  claim has_rank(in_order[at], at, misses)

  miss = in_order[at]
  prove in_order[at..].count(other => other.size * miss.price < miss.size * other.price) == 0
  count_join(
    in_order[..at],
    in_order[at..],
    other => other.size * miss.price < miss.size * other.price,
  )
  prove in_order[..at + 1].count(other => other.size * miss.price <= miss.size * other.price)
    == at + 1
  count_join(
    in_order[..at + 1],
    in_order[at + 1..],
    other => other.size * miss.price <= miss.size * other.price,
  )
}
