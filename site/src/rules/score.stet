// How far a tree's prices are from the real ones, at each step.
import ./sale { Sale }
import ./study { Study }
import ./tree { Group, Node, NodeId }

// An error is the root of the mean squared miss, in dollars. `held_aside` is none if no sale is.
pub data Score { leaves: Int, growing: F64, held_aside: F64? }

// There's one for each of the study's steps.
pub fn scores(study: Study) -> List<Score> {
  root = study.tree.root
  growing = squared_misses(root, root.group.sales)
  held = squared_misses(root, study.held_aside)
  held_count = study.held_aside.size

  study.steps.map(step => {
    leaves = study.tree.leaves(step.open)
    Score {
      leaves: leaves.size,
      growing: typical_error(leaves, growing, root.group.sales.size),
      held_aside: if held_count == 0 { none } else { typical_error(leaves, held, held_count) },
    }
  })
}

fn typical_error(leaves: [Group], misses: Map<NodeId, F64>, sale_count: Size) -> F64 {
  total = leaves.sum(leaf => misses.get(leaf.id) else panic("every node has been measured"))
  (total / F64(sale_count)).sqrt()
}

// The step with the lowest error on the sales held aside. A tie goes to the smaller tree, and then
// to the later step, since pruning often passes through a tree that growing did.
pub fn best_step(scored: [Score]) -> Size? {
  var best: (Size, F64, Int)? = none
  for step, score in scored {
    error = score.held_aside else continue
    if best is some((_, lowest, leaves))
        and (error > lowest or (error == lowest and score.leaves > leaves)) {
      continue
    }

    best = (step, error, score.leaves)
  }

  best.map(found => found.0)
}

pub fn squared_miss(sales: [Sale], price: F64) -> F64 {
  sales.sum(sold => (F64(sold.price) - price) * (F64(sold.price) - price))
}

// For each node, what it would miss by on those of the sales that reach it, if it were a leaf.
fn squared_misses(root: Node, sales: [Sale]) -> Map<NodeId, F64> {
  var misses = Map<NodeId, F64>()
  add_misses(edit misses, root, sales)
  misses
}

fn add_misses(edit misses: Map<NodeId, F64>, node: Node, sales: [Sale]) {
  misses[node.group.id] = squared_miss(sales, F64(node.group.price))

  :fork(split, left, right) = node.end else return
  add_misses(edit misses, left, sales.filter(sold => split.question.sends_left(sold.home)))
  add_misses(edit misses, right, sales.filter(sold => not split.question.sends_left(sold.home)))
}
