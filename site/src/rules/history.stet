// The order in which a tree is grown and then pruned back to one leaf. This sees only the tree, so
// it knows nothing of the sales that are held aside.
import ./tree { Node, NodeId, OpenForks, Tree }

pub type Move = plant | split(NodeId) | prune(NodeId)

// A move, and the forks that are open after it.
pub data Step { move: Move, open: OpenForks }

// An open fork, with all the open forks beyond it. Cutting it loses `gain`, and one leaf for each
// of those forks.
data Branch { id: NodeId, gain: i128, forks: Int }

pub fn steps(grown: Tree) -> List<Step> {
  var open = Set<NodeId>()
  var taken: List<Step> = [Step { move: :plant, open }]

  while strongest_bud(grown.root, open) is some((id, _)) {
    open.add(id)
    taken.push(Step { move: :split(id), open })
  }

  while weakest(branches(grown.root, open)) is some(branch) {
    open.retain(id => not tree.is_within(id, branch.id))
    taken.push(Step { move: :prune(branch.id), open })
  }

  taken
}

// The leaf whose split would remove the most error, and how much. A tie goes to the leftmost.
fn strongest_bud(node: Node, open: OpenForks) -> (NodeId, i128)? {
  :fork(split, left, right) = node.end else return none
  if not open.has(node.group.id) { return (node.group.id, split.gain) }

  on_left = strongest_bud(left, open) else return strongest_bud(right, open)
  on_right = strongest_bud(right, open) else return on_left
  if on_right.1 > on_left.1 { on_right } else { on_left }
}

// Lists each branch after those that grow from it.
fn branches(node: Node, open: OpenForks) -> List<Branch> {
  :fork(split, left, right) = node.end else return []
  if not open.has(node.group.id) { return [] }

  (on_left, on_right) = (branches(left, open), branches(right, open))
  gain = split.gain + (on_left.last()?.gain else 0) + (on_right.last()?.gain else 0)
  on_left + on_right + [Branch { id: node.group.id, gain, forks: 1 + on_left.size + on_right.size }]
}

// The branch that removes the least error for each leaf that it adds. This is the "weakest link" of
// cost-complexity pruning.
fn weakest(candidates: [Branch]) -> Branch? {
  var found = try candidates.first()
  for branch in candidates {
    if branch.gain * found.forks < found.gain * branch.forks { found = branch }
  }

  found
}
