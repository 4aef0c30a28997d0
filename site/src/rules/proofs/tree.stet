part of tree

// A home is sent down from the trunk, but its path is worked out backward from its leaf's id. If
// the path to a node on its way has the home's own answers, then so does the path to its leaf.
pub proof fn answers_are_its_own(grown: Tree, node: Node, home: Home, open: OpenForks) {
  require is_well_grown(node, grown.limits)
  require node.group.id >= root_id and node_at(grown.root, node.group.id) == node
  require every turn in path_to(grown.root, node.group.id) {
    turn.is_yes == turn.question.sends_left(home)
  }

  spec leaf = leaf_reached(node, home, open)
  claim node_at(grown.root, leaf.id)?.group == leaf
  claim every turn in path_to(grown.root, leaf.id) { turn.is_yes == turn.question.sends_left(home) }

  if node.end is :fork(best, left, right) and open.has(node.group.id) {
    if best.question.sends_left(home) {
      answers_are_its_own(grown, left, home, open)
    } else {
      answers_are_its_own(grown, right, home, open)
    }
  }
}
