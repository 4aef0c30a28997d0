part of pasted

proof fn reads_the_same(ids: Set<Int>, a: [Row], b: [Row], header: Header, separator: Separator) {
  require differ_only_in(ids, a, b, header, separator)

  spec first = a.filter_map(row => sale_in(row, header, separator))
  spec second = b.filter_map(row => sale_in(row, header, separator))
  claim first.size == second.size
  claim every i in 0..first.size {
    first[i] == second[i] or any id in ids { id == i + 1 }
  }

  if a.size > 0 {
    reads_the_same(ids, a[..a.size - 1], b[..b.size - 1], header, separator)
  }
}
