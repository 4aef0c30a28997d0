// Holds some sales aside, and grows a tree from the rest.
import json { Json }
import random
import ./history { Step }
import ./sale { Sale, is_numbered }
import ./spelling { Spellings, are_same_sales }
import ./tree { Limits, Tree }

pub type Percent = Int where 0 <= it <= 50

// `draw` seeds the lottery that picks the sales to hold aside.
pub data Settings { limits: Limits, held_percent: Percent, draw: Int }
pub Settings is Json

pub table HeldBy | label: Str {
  lot            | "by lot"
  latest         | "the latest"
}

pub HeldBy is Json

fn held_count(count: Size, settings: Settings) -> Size {
  (count * settings.held_percent + 50) / 100
}

// The lottery sees only how many sales there are, and nothing about them.
pub fn held_ids(count: Size, settings: Settings) -> Set<Int> {
  // It's the share that was asked for, to the nearest sale.
  claim result.size == held_count(count, settings)
  claim (100 * result.size - count * settings.held_percent).abs() <= 50
  claim every id in result { 1 <= id <= count }

  var ids = List.filled_by(count, i => i + 1), rng = random.new(settings.draw)
  rng.shuffle(edit ids)
  Set.of(ids[..held_count(count, settings)])
}

// Undated sales are the oldest, and in a tie the later row is newer.
pub spec fn is_newer(a: Sale, b: Sale) -> Bool {
  match (a.date, b.date) {
    (some(day), some(other)) =>
      day.day_number() > other.day_number() or (day == other and a.id > b.id)
    (some(_), none) => true
    (none, some(_)) => false
    (none, none) => a.id > b.id
  }
}

fn latest_ids(sales: [Sale], settings: Settings) -> Set<Int> {
  claim result.size == held_count(sales.size, settings)
  claim every id in result { 1 <= id <= sales.size }
  claim if is_numbered(sales) {
    every held in sales {
      every used in sales {
        if result.has(held.id) and not result.has(used.id) { is_newer(held, used) }
      }
    }
  }

  var ids = List.filled_by(sales.size, i => i + 1)
  ids.sort_by(id => (day_of(sales[id - 1]), id))
  Set.of(ids[sales.size - held_count(sales.size, settings)..])
}

pub fn day_of(sold: Sale) -> Int {
  sold.date.map(date => Int(date.day_number())) else Int.min_value()
}

pub fn ids_set_aside(sales: [Sale], settings: Settings, held_by: HeldBy) -> Set<Int> {
  // Either way, as many are held aside.
  claim result.size == held_count(sales.size, settings)

  match held_by {
    :lot => held_ids(sales.size, settings)
    :latest => latest_ids(sales, settings)
  }
}

pub type Study {
  pub readonly tree: Tree,
  pub readonly steps: List<Step>,
  pub readonly held_aside: List<Sale>,
  pub readonly spellings: Spellings,
}
  claim history.is_history(@steps, @tree.root)
  // No sale is used both for growing and for checking.
  claim every held in @held_aside {
    every used in @tree.root.group.sales { held.id != used.id }
  }
  // Each neighborhood has one spelling, so a sale that's held aside is priced as its neighbors are.
  claim every sold in @tree.root.group.sales + @held_aside {
    @spellings.has(sold.home.neighborhood)
  }

// Returns none if too few sales are left to grow even one leaf.
pub fn Study.of(sales: [Sale], settings: Settings, held_by: HeldBy = :lot) -> Study? {
  spec ids = ids_set_aside(sales, settings, held_by)
  claim (result is none) == (sales.count(sold => not ids.has(sold.id)) < settings.limits.min_leaf)
  claim if result is some(study) {
    are_same_sales(study.held_aside, sales.filter(sold => ids.has(sold.id)))
      and are_same_sales(study.tree.root.group.sales, sales.filter(sold => not ids.has(sold.id)))
      and study.tree.limits == settings.limits
  }

  // The latest are a check on the future, so the tree has seen nothing that came after them.
  claim if held_by is :latest and is_numbered(sales) and result is some(study) {
    every held in study.held_aside {
      every used in study.tree.root.group.sales { is_newer(held, used) }
    }
  }

  held = ids_set_aside(sales, settings, held_by)

  // The sales for growing are spelled first, so that not even a name in the tree comes from the
  // rest.
  var spellings = Spellings()
  growing = spellings.unify(sales.filter(sold => not held.has(sold.id)))
  grown = try Tree.grow(growing, settings.limits)
  held_aside = spellings.unify(sales.filter(sold => held.has(sold.id)))
  Study { tree: grown, steps: history.steps(grown), held_aside, spellings }
}

// These are in the analyst's order.
pub fn Study.all_sales(self) -> List<Sale> {
  (@tree.root.group.sales + @held_aside).sorted_by(sold => sold.id)
}

// Change anything about the sales that are held aside, and every split, every price and the order
// of growing and pruning all stay as they were. A new date may make other sales the latest, so
// there the same ones have to stay aside.
pub proof fn held_sales_have_no_say(a: [Sale], b: [Sale], settings: Settings, held_by: HeldBy) {
  require a.size == b.size
  require every i in 0..a.size {
    a[i].id == b[i].id and (a[i] == b[i] or ids_set_aside(a, settings, held_by).has(a[i].id))
  }

  require held_by is :lot or every sold in a {
    ids_set_aside(a, settings, held_by).has(sold.id)
      == ids_set_aside(b, settings, held_by).has(sold.id)
  }

  claim if Study.of(a, settings, held_by: held_by) returns first
      and Study.of(b, settings, held_by: held_by) returns second {
    first?.tree == second?.tree and first?.steps == second?.steps
  }

  if ids_set_aside(a, settings, held_by) returns held
      and ids_set_aside(b, settings, held_by) returns also_held {
    keeps_the_same(a, b, held, also_held)
  }

  // Without this step, the search takes much longer.
  prove if Study.of(a, settings, held_by: held_by) returns first
      and Study.of(b, settings, held_by: held_by) returns second {
    identical(first?.tree, second?.tree)
  }
}

pub proof fn keeps_the_same(a: [Sale], b: [Sale], held: Set<Int>, also_held: Set<Int>) {
  require a.size == b.size
  require every i in 0..a.size { a[i].id == b[i].id and (a[i] == b[i] or held.has(a[i].id)) }
  require every sold in a { held.has(sold.id) == also_held.has(sold.id) }
  claim identical(
    a.filter(sold => not held.has(sold.id)),
    b.filter(sold => not also_held.has(sold.id)),
  )

  if a.size > 0 {
    keeps_the_same(a[..a.size - 1], b[..b.size - 1], held, also_held)
  }
}
