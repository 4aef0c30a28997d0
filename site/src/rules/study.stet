// Holds some sales aside, and grows a tree from the rest.
import json { Json }
import random
import ./history { Step }
import ./sale { Sale }
import ./spelling { Spellings, are_same_sales }
import ./tree { Limits, Tree }

pub type Percent = Int where 0 <= it <= 50

// `draw` seeds the lottery that picks the sales to hold aside.
pub data Settings { limits: Limits, held_percent: Percent, draw: Int }
pub Settings is Json

// The lottery sees only how many sales there are, and nothing about them.
pub fn held_ids(count: Size, settings: Settings) -> Set<Int> {
  // It's the share that was asked for, to the nearest sale.
  claim (100 * result.size - count * settings.held_percent).abs() <= 50
  claim every id in result { 1 <= id <= count }

  var ids = List.filled_by(count, i => i + 1), rng = random.new(settings.draw)
  rng.shuffle(edit ids)
  Set.of(ids[..(count * settings.held_percent + 50) / 100])
}

pub type Study {
  pub readonly tree: Tree,
  pub readonly steps: List<Step>,
  pub readonly held_aside: List<Sale>,
  pub readonly spellings: Spellings,
}
  claim history.is_history(@steps, @tree.root)
  // No sale is used both for growing and for checking.
  claim every held in @held_aside {
    every used in @tree.root.group.sales { held.id != used.id }
  }
  // Each neighborhood has one spelling, so a sale that's held aside is priced as its neighbors are.
  claim every sold in @tree.root.group.sales + @held_aside {
    @spellings.has(sold.home.neighborhood)
  }

// Returns none if too few sales are left to grow even one leaf.
pub fn Study.of(sales: [Sale], settings: Settings) -> Study? {
  spec ids = held_ids(sales.size, settings)
  claim (result is none) == (sales.count(sold => not ids.has(sold.id)) < settings.limits.min_leaf)
  claim if result is some(study) {
    are_same_sales(study.held_aside, sales.filter(sold => ids.has(sold.id)))
      and are_same_sales(study.tree.root.group.sales, sales.filter(sold => not ids.has(sold.id)))
      and study.tree.limits == settings.limits
  }

  held = held_ids(sales.size, settings)

  // The sales for growing are spelled first, so that not even a name in the tree comes from the
  // rest.
  var spellings = Spellings()
  growing = spellings.unify(sales.filter(sold => not held.has(sold.id)))
  grown = try Tree.grow(growing, settings.limits)
  held_aside = spellings.unify(sales.filter(sold => held.has(sold.id)))
  Study { tree: grown, steps: history.steps(grown), held_aside, spellings }
}

// These are in the analyst's order.
pub fn Study.all_sales(self) -> List<Sale> {
  (@tree.root.group.sales + @held_aside).sorted_by(sold => sold.id)
}

// Change anything about the sales that are held aside, and every split, every price and the order
// of growing and pruning all stay as they were.
pub proof fn held_sales_have_no_say(a: [Sale], b: [Sale], settings: Settings) {
  require a.size == b.size
  require every i in 0..a.size {
    a[i].id == b[i].id and (a[i] == b[i] or held_ids(a.size, settings).has(a[i].id))
  }

  claim if Study.of(a, settings) returns first and Study.of(b, settings) returns second {
    first?.tree == second?.tree and first?.steps == second?.steps
  }

  if held_ids(a.size, settings) returns held { keeps_the_same(a, b, held) }

  // Without this step, the search takes much longer.
  prove if Study.of(a, settings) returns first and Study.of(b, settings) returns second {
    identical(first?.tree, second?.tree)
  }
}

proof fn keeps_the_same(a: [Sale], b: [Sale], held: Set<Int>) {
  require a.size == b.size
  require every i in 0..a.size { a[i].id == b[i].id and (a[i] == b[i] or held.has(a[i].id)) }
  claim identical(a.filter(sold => not held.has(sold.id)), b.filter(sold => not held.has(sold.id)))

  if a.size > 0 { keeps_the_same(a[..a.size - 1], b[..b.size - 1], held) }
}
