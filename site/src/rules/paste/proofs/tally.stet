part of tally

proof fn reads_the_same(ids: Set<Int>, a: [Entry], b: [Entry]) {
  require differ_only_in(ids, a, b)

  spec first = a.filter_map(entry => entry.facts())
  spec second = b.filter_map(entry => entry.facts())
  claim first.size == second.size
  claim every i in 0..first.size {
    first[i] == second[i] or any id in ids { id == i + 1 }
  }

  if a.size > 0 { reads_the_same(ids, a[..a.size - 1], b[..b.size - 1]) }
}
