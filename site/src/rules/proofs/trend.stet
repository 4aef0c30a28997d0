part of trend

proof fn total_at(rate: Int, sales: [Sale]) {
  require all_sold_at(rate, sales)
  claim sold_total(sales) == rate * area_total(sales)

  if sales.size > 0 { total_at(rate, sales[..sales.size - 1]) }
}

// Adding some of one neighborhood's sales to a pool leaves the others' as they were.
proof fn joins_one_neighborhood(pooled: [Sale], added: [Sale], name: Text) {
  require every sold in added {
    sold.date is not none and name_key(sold.home.neighborhood) == name
  }

  require dated_in(name, pooled).size == 0
  claim identical(dated_in(name, pooled + added), added)
  claim every key: Text {
    key == name or identical(dated_in(key, pooled + added), dated_in(key, pooled))
  }
}

proof fn halves_of_none(older: [Sale], newer: [Sale], sales: [Sale]) {
  require older.size == 0 and newer.size == 0 and sales.size == 0
  claim are_halves(older, newer, sales)
}
