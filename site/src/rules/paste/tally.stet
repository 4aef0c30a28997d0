// Makes each row a numbered sale, or says why it's left out.
import ../sale { Sale }
import ../study { Settings, Study, ids_by_lot }
import ./entry { Entry, Facts, read_facts }

part proofs/tally

pub data Problem { line: Int, reason: Text }

// `rounded` counts the sales that had a fraction of a room, a year or a square foot, and `undated`
// has the line of each that has no date.
pub data Tally {
  sales: List<Sale> = [],
  skipped: List<Problem> = [],
  rounded: Int = 0,
  undated: List<Int> = [],
}

pub fn Tally.of(entries: [Entry]) -> Tally {
  // A sale comes from its own row alone, and no other row can change it or have it left out.
  claim result.sales.map(facts_of) == entries.filter_map(entry => entry.facts())
  claim every i, sold in result.sales { sold.id == i + 1 and sold.sold_for == sold.price }

  // No row is dropped without a word.
  claim result.sales.size + result.skipped.size == entries.size

  // Nor is any sale left undated without one.
  claim result.undated == entries.filter_map(entry => line_if_undated(entry))

  var tally = Tally {}
  for at, entry in entries {
    invariant tally.sales.map(facts_of) == entries[..at].filter_map(other => other.facts())
    invariant tally.undated == entries[..at].filter_map(other => line_if_undated(other))

    Facts { home, price, date, address } = read_facts(entry.cells, entry.format) catch problem {
      tally.skipped.push(Problem { line: entry.line, reason: problem.reason })
      continue
    }

    tally.sales.push(Sale { id: tally.sales.size + 1, home, price, sold_for: price, date, address })

    if date is none { tally.undated.push(entry.line) }
    if entry.has_fraction() { tally.rounded += 1 }
  }

  tally
}

spec fn facts_of(sold: Sale) -> Facts {
  Facts { home: sold.home, price: sold.price, date: sold.date, address: sold.address }
}

spec fn line_if_undated(entry: Entry) -> Int? {
  facts = try entry.facts()
  if facts.date is none { entry.line } else { none }
}

// Rewrite the row of any sale that's held aside as any other sale, and the tree stays as it was.
pub proof fn held_rows_have_no_say(a: [Entry], b: [Entry], settings: Settings) {
  require a.size == b.size

  claim if Tally.of(a) returns before
      and Tally.of(b) returns after
      and ids_by_lot(before.sales.size, settings) returns held
      and differ_only_in(held, a, b)
      and Study.of(before.sales, settings) returns first
      and Study.of(after.sales, settings) returns second {
    first?.tree == second?.tree and first?.steps == second?.steps
  }

  if Tally.of(a) returns before
      and Tally.of(b) returns after
      and ids_by_lot(before.sales.size, settings) returns held
      and differ_only_in(held, a, b) {
    reads_the_same(held, a, b)
    study.held_sales_have_no_say(before.sales, after.sales, settings, :lot)
  }
}

// Two rows may differ only if both are sales, and their id is one of these.
spec fn differ_only_in(ids: Set<Int>, a: [Entry], b: [Entry]) -> Bool {
  a.size == b.size and every i in 0..a.size {
    (a[i].cells == b[i].cells and a[i].format == b[i].format)
      or (a[i].facts() is not none
        and b[i].facts() is not none
        and any id in ids { id == a[..i].filter_map(entry => entry.facts()).size + 1 })
  }
}
