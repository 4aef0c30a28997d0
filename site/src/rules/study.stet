// Holds some sales aside, and grows a tree from the rest.
import json { Json }
import random
import ./history { Step }
import ./sale { Sale, date_order, is_newer, is_numbered }
import ./spelling { Spellings, are_same_sales }
import ./tree { Limits, Tree }

pub type Percent = Int where 0 <= it <= 50

// `draw` seeds the lottery that picks the sales to hold aside.
pub data Settings { limits: Limits, held_percent: Percent, draw: Int }
pub Settings is Json

pub table HeldBy | label: Str {
  lot            | "by lot"
  latest         | "the latest"
}

pub HeldBy is Json

fn held_count(count: Size, settings: Settings) -> Size {
  (count * settings.held_percent + 50) / 100
}

// The lottery sees only how many sales there are, and nothing about them.
pub fn ids_by_lot(count: Size, settings: Settings) -> Set<Int> {
  // It's the share that was asked for, to the nearest sale.
  claim result.size == held_count(count, settings)
  claim (100 * result.size - count * settings.held_percent).abs() <= 50
  claim every id in result { 1 <= id <= count }

  var ids = List.filled_by(count, i => i + 1), rng = random.new(settings.draw)
  rng.shuffle(edit ids)
  Set.of(ids[..held_count(count, settings)])
}

fn ids_of_latest(sales: [Sale], settings: Settings) -> Set<Int> {
  claim result.size == held_count(sales.size, settings)
  claim every id in result { 1 <= id <= sales.size }
  claim if is_numbered(sales) {
    every held in sales {
      every used in sales {
        if result.has(held.id) and not result.has(used.id) { is_newer(held, used) }
      }
    }
  }

  orders = sales.map(date_order)
  var ids = List.filled_by(sales.size, i => i + 1)
  ids.sort_by(id => orders[id - 1])
  Set.of(ids[sales.size - held_count(sales.size, settings)..])
}

pub fn ids_held_aside(sales: [Sale], settings: Settings, held_by: HeldBy) -> Set<Int> {
  // Either way, as many are held aside.
  claim result.size == held_count(sales.size, settings)

  match held_by {
    :lot => ids_by_lot(sales.size, settings)
    :latest => ids_of_latest(sales, settings)
  }
}

pub type Study {
  pub readonly tree: Tree,
  pub readonly steps: List<Step>,
  pub readonly held_aside: List<Sale>,
  pub readonly spellings: Spellings,
}
  claim history.is_history(@steps, @tree.root)
  // No sale is used both for growing and for checking.
  claim every held in @held_aside {
    every used in @tree.root.group.sales { held.id != used.id }
  }
  // Each neighborhood has one spelling, so a sale that's held aside is priced as its neighbors are.
  claim every sold in @tree.root.group.sales + @held_aside {
    @spellings.has(sold.home.neighborhood)
  }

// Returns none if too few sales are left to grow even one leaf.
pub fn Study.of(sales: [Sale], settings: Settings, held_by: HeldBy = :lot) -> Study? {
  spec ids = ids_held_aside(sales, settings, held_by)
  claim (result is none) == (sales.count(sold => not ids.has(sold.id)) < settings.limits.min_leaf)
  claim if result is some(study) {
    are_same_sales(study.held_aside, sales.filter(sold => ids.has(sold.id)))
      and are_same_sales(study.tree.root.group.sales, sales.filter(sold => not ids.has(sold.id)))
      and study.tree.limits == settings.limits
  }

  // The latest are a check on the future, so the tree has seen nothing that came after them.
  claim if held_by is :latest and is_numbered(sales) and result is some(study) {
    every held in study.held_aside {
      every used in study.tree.root.group.sales { is_newer(held, used) }
    }
  }

  held = ids_held_aside(sales, settings, held_by)

  // The sales for growing are spelled first, so that not even a name in the tree comes from the
  // rest.
  var spellings = Spellings()
  growing = spellings.unify(sales.filter(sold => not held.has(sold.id)))
  grown = try Tree.grow(growing, settings.limits)
  held_aside = spellings.unify(sales.filter(sold => held.has(sold.id)))
  Study { tree: grown, steps: history.steps(grown), held_aside, spellings }
}

// These are in the analyst's order.
pub fn Study.all_sales(self) -> List<Sale> {
  (@tree.root.group.sales + @held_aside).sorted_by(sold => sold.id)
}

// The same sales are held aside from both, and only those may differ.
pub spec fn differ_only_aside(a: [Sale], b: [Sale], held: Set<Int>, still_held: Set<Int>) -> Bool {
  opaque

  a.size == b.size and every i, sold in a {
    sold.id == b[i].id
      and held.has(sold.id) == still_held.has(sold.id)
      and (sold == b[i] or held.has(sold.id))
  }
}

// Change anything about the sales that are held aside, and every split, every price and the order
// of growing and pruning all stay as they were. A new date may make other sales the latest, so
// there the same ones have to stay aside. The lot needs no such condition.
pub proof fn held_sales_have_no_say(a: [Sale], b: [Sale], settings: Settings, held_by: HeldBy) {
  require differ_only_aside(
    a,
    b,
    ids_held_aside(a, settings, held_by),
    ids_held_aside(if held_by is :lot { a } else { b }, settings, held_by),
  )

  claim if Study.of(a, settings, held_by: held_by) returns first
      and Study.of(b, settings, held_by: held_by) returns second {
    first?.tree == second?.tree and first?.steps == second?.steps
  }

  if ids_held_aside(a, settings, held_by) returns held
      and ids_held_aside(b, settings, held_by) returns still_held {
    keeps_the_same(a, b, held, still_held)
  }

  // Without this step, the search takes much longer.
  prove if Study.of(a, settings, held_by: held_by) returns first
      and Study.of(b, settings, held_by: held_by) returns second {
    identical(first?.tree, second?.tree)
  }
}

pub proof fn keeps_the_same(a: [Sale], b: [Sale], held: Set<Int>, still_held: Set<Int>) {
  require differ_only_aside(a, b, held, still_held)
  claim identical(
    a.filter(sold => not held.has(sold.id)),
    b.filter(sold => not still_held.has(sold.id)),
  )

  if a.size > 0 {
    keeps_the_same(a[..a.size - 1], b[..b.size - 1], held, still_held)
  }
}
