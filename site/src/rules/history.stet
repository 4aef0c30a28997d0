// The order in which a tree is grown and then pruned back to one leaf. This sees only the tree, so
// it knows nothing of the sales that are held aside.
import ./tree { Node, NodeId, OpenForks, Tree, forks, is_within }

part proofs/history

pub type Move = plant | split(NodeId) | prune(NodeId)

// A move, and the forks that are open after it.
pub data Step { move: Move, open: OpenForks }

// An open fork, with all the open forks beyond it. Cutting it loses `gain`, and one leaf for each
// of those forks.
data Branch { id: NodeId, gain: i128, forks: Int }

// The leaves that are showing, and that could be split.
pub spec fn buds(node: Node, open: OpenForks) -> [Node] {
  :fork(_, left, right) = node.end else return []
  if open.has(node.group.id) { buds(left, open) + buds(right, open) } else { [node] }
}

// The forks that would be showing if just that one were a leaf.
pub spec fn forks_without(cut: NodeId, node: Node, open: OpenForks) -> [Node] {
  :fork(_, left, right) = node.end else return []
  if node.group.id == cut or not open.has(node.group.id) { return [] }
  forks_without(cut, left, open) + forks_without(cut, right, open) + [node]
}

// The tree has proved that this is the error that the node's split removes.
pub spec fn gain_at(node: Node) -> Int {
  if node.end is :fork(split, _, _) { split.gain } else { 0 }
}

pub spec fn error_saved(node: Node, open: OpenForks) -> Int { forks(node, open).sum(gain_at) }

// It's a leaf that's showing, and no other leaf's split would remove more error.
pub spec fn is_strongest(id: NodeId, root: Node, open: OpenForks) -> Bool {
  any bud in buds(root, open) {
    bud.group.id == id and every other in buds(root, open) { gain_at(other) <= gain_at(bud) }
  }
}

// It's a fork that's showing, and no other saves less error for each leaf that its branch adds.
pub spec fn is_weakest(id: NodeId, root: Node, open: OpenForks) -> Bool {
  any cut in forks(root, open) {
    cut.group.id == id and every other in forks(root, open) {
      error_saved(cut, open) * forks(other, open).size
        <= error_saved(other, open) * forks(cut, open).size
    }
  }
}

// A split opens just the strongest leaf, and a cut closes just the weakest branch. Pruning begins
// only when nothing is left to split, and no split comes after it.
pub spec fn follows(step: Step, before: Step, root: Node) -> Bool {
  opaque

  match step.move {
    :plant => false
    :split(id) => before.move is not :prune(_)
      and is_strongest(id, root, before.open)
      and every other: NodeId {
        step.open.has(other) == (other == id or before.open.has(other))
      }
    :prune(id) => (before.move is :prune(_) or buds(root, before.open).size == 0)
      and is_weakest(id, root, before.open)
      and forks(root, step.open) == forks_without(id, root, before.open)
  }
}

pub spec fn is_history_so_far(taken: [Step], root: Node) -> Bool {
  taken.size > 0
    and taken[0].move is :plant
    and taken[0].open.is_empty()
    and every i in 1..taken.size { follows(taken[i], taken[i - 1], root) }
}

// It ends with one leaf, and that's by a cut unless the tree can't be split at all.
pub spec fn is_history(taken: [Step], root: Node) -> Bool {
  is_history_so_far(taken, root)
    and forks(root, taken[taken.size - 1].open).size == 0
    and (taken[taken.size - 1].move is :prune(_) or root.end is :tip)
}

pub fn steps(grown: Tree) -> List<Step> {
  claim is_history(result, grown.root)

  var open = Set<NodeId>()
  var taken: List<Step> = [Step { move: :plant, open }]

  while strongest_bud(grown.root, open) is some((id, _)) {
    invariant is_history_so_far(taken, grown.root)
    invariant identical(taken[taken.size - 1].open, open)
      and taken[taken.size - 1].move is not :prune(_)

    open.add(id)
    taken.push(Step { move: :split(id), open })
  }

  while weakest_link(grown.root, open) is some(cut) {
    invariant is_history_so_far(taken, grown.root)
    invariant identical(taken[taken.size - 1].open, open)
    invariant taken[taken.size - 1].move is :prune(_) or buds(grown.root, open).size == 0

    spec before = taken[taken.size - 1]
    open.retain(id => not is_within(id, cut))
    proof cuts_one_branch(grown.root, grown.limits, before.open, open, cut)
    prove follows(Step { move: :prune(cut), open }, before, grown.root)
    taken.push(Step { move: :prune(cut), open })
  }

  taken
}

// The leaf whose split would remove the most error, and how much. A tie goes to the leftmost.
fn strongest_bud(node: Node, open: OpenForks) -> (NodeId, i128)? {
  claim match result {
    none => buds(node, open).size == 0
    some((id, gain)) => (any bud in buds(node, open) {
      bud.group.id == id and gain_at(bud) == gain
    }) and every other in buds(node, open) { gain_at(other) <= gain }
  }

  :fork(split, left, right) = node.end else return none
  if not open.has(node.group.id) { return (node.group.id, split.gain) }

  on_left = strongest_bud(left, open) else return strongest_bud(right, open)
  on_right = strongest_bud(right, open) else return on_left
  if on_right.1 > on_left.1 { on_right } else { on_left }
}

fn weakest_link(root: Node, open: OpenForks) -> NodeId? {
  claim match result {
    none => forks(root, open).size == 0
    some(id) => is_weakest(id, root, open)
  }

  weakest(branches(root, open))?.id
}

// Lists each branch after those that grow from it.
fn branches(node: Node, open: OpenForks) -> List<Branch> {
  claim result.size == forks(node, open).size
  claim every i in 0..result.size { describes(result[i], forks(node, open)[i], open) }
  claim (result.last()?.gain else 0) == error_saved(node, open)

  :fork(split, left, right) = node.end else return []
  if not open.has(node.group.id) { return [] }

  (on_left, on_right) = (branches(left, open), branches(right, open))
  gain = split.gain + (on_left.last()?.gain else 0) + (on_right.last()?.gain else 0)
  on_left + on_right + [Branch { id: node.group.id, gain, forks: 1 + on_left.size + on_right.size }]
}

// The branch that removes the least error for each leaf that it adds. This is the "weakest link" of
// cost-complexity pruning.
fn weakest(candidates: [Branch]) -> Branch? {
  proved require every branch in candidates { branch.forks > 0 }
  claim (result is none) == candidates.is_empty()
  claim if result is some(found) {
    candidates.has(found)
      and every other in candidates { found.gain * other.forks <= other.gain * found.forks }
  }

  var found = try candidates.first()
  for branch in candidates {
    if branch.gain * found.forks < found.gain * branch.forks { found = branch }
  }

  found
}
