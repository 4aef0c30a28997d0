// How far a tree's prices are from the real ones, at each step.
import ./sale { Sale }
import ./study { Study }
import ./tree { Node, NodeId, OpenForks, forks, leaf_reached }

part proofs/score

// The root of the mean squared miss, in dollars.
pub type TypicalError = F64 where it >= 0.0

// `held_aside` is none if no sale is.
pub data Score { leaves: Int, growing: TypicalError, held_aside: TypicalError? }

// What a node would miss by if it were a leaf, on those of the sales that reach it. The misses are
// squared and added up exactly, so that trees which tie get the same error.
data Misses { id: NodeId, total: i128, sides: Sides }
type Sides = tip | fork(left: Misses, right: Misses)

pub spec fn squared_miss(sold: Sale, price: Int) -> Int {
  (sold.price - price) * (sold.price - price)
}

// Each sale is priced as a listing would be.
pub spec fn total_miss(sales: [Sale], node: Node, open: OpenForks) -> Int {
  sales.sum(sold => squared_miss(sold, leaf_reached(node, sold.home, open).price))
}

pub spec fn is_error_on(error: F64, sales: [Sale], root: Node, open: OpenForks) -> Bool {
  any total: i128 {
    total == total_miss(sales, root, open) and error == (F64(total) / F64(sales.size)).sqrt()
  }
}

pub spec fn is_score_of(score: Score, study: Study, open: OpenForks) -> Bool {
  root = study.tree.root
  score.leaves == forks(root, open).size + 1
    and is_error_on(score.growing, root.group.sales, root, open)
    and match score.held_aside {
      none => study.held_aside.is_empty()
      some(error) => study.held_aside.size > 0 and is_error_on(error, study.held_aside, root, open)
    }
}

// There's one for each of the study's steps.
pub fn scores(study: Study) -> List<Score> {
  claim result.size == study.steps.size
  claim every i, step in study.steps { is_score_of(result[i], study, step.open) }

  root = study.tree.root
  growing = measure(root, root.group.sales)
  held = measure(root, study.held_aside)

  study.steps.map(step => Score {
    leaves: study.tree.leaves(step.open).size,
    growing: typical_error(root, root.group.sales, growing, step.open),
    held_aside: if study.held_aside.is_empty() {
      none
    } else {
      typical_error(root, study.held_aside, held, step.open)
    },
  })
}

fn typical_error(root: Node, sales: [Sale], misses: Misses, open: OpenForks) -> TypicalError {
  proved require is_measure_of(misses, root, sales)
  claim is_error_on(result, sales, root, open)

  proof leaves_add_up(misses, root, sales, open)
  (F64(total_at_leaves(misses, open)) / F64(sales.size)).sqrt()
}

fn measure(node: Node, sales: [Sale]) -> Misses {
  claim is_measure_of(result, node, sales)

  (id, price) = (node.group.id, node.group.price)
  total = sales.sum(sold => i128(sold.price - price) * (sold.price - price))
  :fork(split, left, right) = node.end else return Misses { id, total, sides: :tip }
  on_left = measure(left, sales.filter(sold => split.question.sends_left(sold.home)))
  on_right = measure(right, sales.filter(sold => not split.question.sends_left(sold.home)))
  Misses { id, total, sides: :fork(on_left, on_right) }
}

fn total_at_leaves(misses: Misses, open: OpenForks) -> i128 {
  claim result == leaf_total(misses, open)

  match misses.sides {
    :fork(left, right) if open.has(misses.id) =>
      total_at_leaves(left, open) + total_at_leaves(right, open)
    else => misses.total
  }
}

// Whether the first has a lower error on the sales held aside, or the same with a smaller tree.
pub spec fn is_better(a: Score, b: Score) -> Bool {
  error = a.held_aside else return false
  other = b.held_aside else return true
  error < other or (error == other and a.leaves < b.leaves)
}

pub spec fn is_best_step(best: Size?, scored: [Score]) -> Bool {
  step = best else return every score in scored { score.held_aside is none }
  step < scored.size
    and scored[step].held_aside is not none
    and (every earlier in 0..step { not is_better(scored[earlier], scored[step]) })
    and every later in step + 1..scored.size { is_better(scored[step], scored[later]) }
}

// The step with the lowest error on the sales held aside. A tie goes to the smaller tree, and then
// to the later step, since pruning often passes through a tree that growing did.
pub fn best_step(scored: [Score]) -> Size? {
  claim is_best_step(result, scored)

  var best: (Size, F64, Int)? = none
  for step, score in scored {
    invariant if best is some((at, lowest, leaves)) {
      scored[at].held_aside == lowest and scored[at].leaves == leaves
    }

    error = score.held_aside else continue
    if best is some((_, lowest, leaves))
        and (error > lowest or (error == lowest and score.leaves > leaves)) {
      continue
    }

    best = (step, error, score.leaves)
  }

  best.map(found => found.0)
}
