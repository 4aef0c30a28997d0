part of history

spec fn describes(branch: Branch, fork: Node, open: OpenForks) -> Bool {
  branch.id == fork.group.id
    and branch.gain == error_saved(fork, open)
    and branch.forks == forks(fork, open).size
    and branch.forks > 0
}

// A cut goes by the forks' ids. This shows that those pick out the right branch of the tree.
proof fn cuts_one_branch(
  node: Node,
  limits: tree.Limits,
  before: OpenForks,
  after: OpenForks,
  cut: NodeId,
) {
  require tree.is_well_grown(node, limits) and node.group.id > 0
  require node.group.id == cut or not is_within(node.group.id, cut)
  require every id: NodeId { after.has(id) == (before.has(id) and not is_within(id, cut)) }
  claim forks(node, after) == forks_without(cut, node, before)

  if node.end is :fork(_, left, right) and node.group.id != cut {
    cuts_one_branch(left, limits, before, after, cut)
    cuts_one_branch(right, limits, before, after, cut)
  }
}
