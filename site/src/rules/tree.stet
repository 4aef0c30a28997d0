// The whole tree is grown at once. Each step of growing or pruning then shows a part of it, which
// is given by the set of forks that are open. The claims here hold for any such set, so no order of
// growing, pruning and going back can break them.
import json { Json }
import ./axis { Question }
import ./sale { Home, Sale, is_average }
import ./split { MinLeaf, Split, is_best, is_settled }
import ./sweep { left_of }

part proofs/tree

// The most questions that a home may be asked. Any deeper, and the tree couldn't be read.
pub type Depth = Int where 1 <= it <= 7

pub data Limits { min_leaf: MinLeaf, max_depth: Depth }
pub Limits is Json

// The root's id is 1, and the children of n are 2n and 2n + 1.
pub type NodeId = Int

pub const root_id: NodeId = 1

// Whether a node is `ancestor` itself, or grows from it.
pub fn is_within(id: NodeId, ancestor: NodeId) -> Bool {
  id == ancestor or (id > root_id and is_within(id / 2, ancestor))
}

// The sales that reach one place in the tree, and the price that they suggest.
pub type Group {
  pub readonly id: NodeId,
  pub readonly depth: Int,
  pub readonly sales: List<Sale>,
  pub readonly price: Int,
}
  claim @sales.size > 0 and is_average(@price, @sales)

pub data Node { group: Group, end: End }
pub type End = tip | fork(split: Split, left: Node, right: Node)

pub type OpenForks = Set<NodeId>

// Every group is large enough, every fork is its group's best split, and growth stops only where it
// has to.
pub spec fn is_well_grown(node: Node, limits: Limits) -> Bool {
  (sales, depth) = (node.group.sales, node.group.depth)
  sales.size >= limits.min_leaf and match node.end {
    :tip => depth == limits.max_depth or is_settled(sales, limits.min_leaf)
    :fork(split, left, right) => depth < limits.max_depth
      and is_best(split, sales, limits.min_leaf)
      and left.group.sales == sales.filter(sold => split.question.sends_left(sold.home))
      and right.group.sales == sales.filter(sold => not split.question.sends_left(sold.home))
      and left.group.sales == left_of(sales, split.question.axis, split.question.threshold)
      and left.group.id == 2 * node.group.id
      and right.group.id == 2 * node.group.id + 1
      and left.group.depth == depth + 1
      and right.group.depth == depth + 1
      and is_well_grown(left, limits)
      and is_well_grown(right, limits)
  }
}

pub type Tree { pub readonly root: Node, pub readonly limits: Limits }
  claim is_well_grown(@root, @limits) and @root.group.id == root_id and @root.group.depth == 0

// Returns none if there are too few sales for even one leaf.
pub fn Tree.grow(sales: [Sale], limits: Limits) -> Tree? {
  claim (result is none) == (sales.size < limits.min_leaf)
  claim if result is some(tree) {
    tree.root.group.sales == sales and tree.limits == limits and tree.root.group.depth == 0
  }

  if sales.size < limits.min_leaf { return none }
  Tree { root: grow_node(root_id, 0, sales, limits), limits }
}

fn grow_node(id: NodeId, depth: Int, sales: [Sale], limits: Limits) -> Node {
  proved require sales.size >= limits.min_leaf and depth <= limits.max_depth
  claim result.group.sales == sales and result.group.depth == depth and result.group.id == id
  claim is_well_grown(result, limits)

  group = Group { id, depth, sales, price: sale.average_price(sales) }
  if depth == limits.max_depth { return Node { group, end: :tip } }
  best = split.best_split(sales, limits.min_leaf) else return Node { group, end: :tip }

  lower = sales.filter(sold => best.question.sends_left(sold.home))
  upper = sales.filter(sold => not best.question.sends_left(sold.home))
  left = grow_node(2 * id, depth + 1, lower, limits)
  right = grow_node(2 * id + 1, depth + 1, upper, limits)
  Node { group, end: :fork(best, left, right) }
}

pub spec fn is_leaf(group: Group, node: Node, open: OpenForks) -> Bool {
  match node.end {
    :fork(_, left, right) if open.has(node.group.id) =>
      is_leaf(group, left, open) or is_leaf(group, right, open)
    else => group == node.group
  }
}

// The forks that are showing.
pub spec fn forks(node: Node, open: OpenForks) -> [Node] {
  :fork(_, left, right) = node.end else return []
  if open.has(node.group.id) { forks(left, open) + forks(right, open) + [node] } else { [] }
}

// The leaves, from left to right.
pub fn Tree.leaves(self, open: OpenForks) -> List<Group> {
  // No sale is lost, repeated or made up.
  claim is_permutation(result.flat_map(leaf => leaf.sales), @root.group.sales)
  claim result.size == forks(@root, open).size + 1
  claim every leaf in result {
    leaf.sales.size >= @limits.min_leaf and is_leaf(leaf, @root, open)
  }

  leaves_under(@root, open, @limits)
}

fn leaves_under(node: Node, open: OpenForks, limits: Limits) -> List<Group> {
  proved require is_well_grown(node, limits)
  claim is_permutation(result.flat_map(leaf => leaf.sales), node.group.sales)
  claim result.size == forks(node, open).size + 1
  claim every leaf in result {
    leaf.sales.size >= limits.min_leaf and is_leaf(leaf, node, open)
  }

  match node.end {
    :fork(_, left, right) if open.has(node.group.id) =>
      leaves_under(left, open, limits) + leaves_under(right, open, limits)
    else => [node.group]
  }
}

// A home answers the question at each open fork, and goes left for yes.
pub spec fn leaf_reached(node: Node, home: Home, open: OpenForks) -> Group {
  match node.end {
    :fork(best, left, right) if open.has(node.group.id) => if best.question.sends_left(home) {
      leaf_reached(left, home, open)
    } else {
      leaf_reached(right, home, open)
    }
    else => node.group
  }
}

// The leaf that a home's answers lead to.
pub fn Tree.leaf_for(self, home: Home, open: OpenForks) -> read Group {
  claim result == leaf_reached(@root, home, open)
  claim is_leaf(result, @root, open) and result.sales.size >= @limits.min_leaf
  claim every sold in result.sales { @root.group.sales.has(sold) }

  // The leaf that holds a sale is the one that its home would be sent to as a listing.
  claim every sold in @root.group.sales {
    if sold.home == home { result.sales.has(sold) }
  }

  leaf_under(@root, home, open, @limits)
}

fn leaf_under(node: Node, home: Home, open: OpenForks, limits: Limits) -> read Group {
  proved require is_well_grown(node, limits)
  claim result == leaf_reached(node, home, open)
  claim is_leaf(result, node, open) and result.sales.size >= limits.min_leaf
  claim every sold in result.sales { node.group.sales.has(sold) }
  claim every sold in node.group.sales {
    if sold.home == home { result.sales.has(sold) }
  }

  match node.end {
    :fork(best, left, right) if open.has(node.group.id) =>
      leaf_under(if best.question.sends_left(home) { left } else { right }, home, open, limits)
    else => node.group
  }
}

pub spec fn node_at(root: Node, id: NodeId) -> Node? {
  if id <= root_id { return root }

  :fork(_, left, right) = (try node_at(root, id / 2)).end else return none
  if id % 2 == 0 { left } else { right }
}

pub fn Tree.node(self, id: NodeId) -> read Node {
  claim node_at(@root, id) == result
  claim is_well_grown(result, @limits) and (id < root_id or result.group.id == id)

  if id <= root_id { return @root }

  :fork(_, left, right) = @node(id / 2).end else panic("the tree has no such node")
  if id % 2 == 0 { left } else { right }
}

// A question on the way up the tree, its answer, and the price of the group that this leads to.
// `is_even` says that the fork has as many sales on one side as on the other.
pub data Turn { question: Question, is_yes: Bool, is_even: Bool, price: Int }

// The forks between the trunk and a node, and the way that's taken at each.
pub spec fn path_to(root: Node, id: NodeId) -> [Turn] {
  if id <= root_id { return [] }

  some(:fork(best, left, right)) = node_at(root, id / 2)?.end else return []
  next = if id % 2 == 0 { left } else { right }
  is_even = left.group.sales.size == right.group.sales.size
  path_to(root, id / 2)
    + [Turn { question: best.question, is_yes: id % 2 == 0, is_even, price: next.group.price }]
}

// The sales that give all the same answers.
pub spec fn sales_along(turns: [Turn], sales: [Sale]) -> [Sale] {
  last = turns.last() else return sales
  sales_along(turns[..turns.size - 1], sales)
    .filter(sold => last.question.sends_left(sold.home) == last.is_yes)
}

// The turns narrow the sales down to just this group. The price after each is the average of the
// sales that are left, and the last is the group's own.
pub spec fn leads_to(turns: [Turn], root: Group, group: Group) -> Bool {
  turns.size == group.depth
    and sales_along(turns, root.sales) == group.sales
    and (turns.last()?.price else root.price) == group.price
    and every i in 0..turns.size {
      is_average(turns[i].price, sales_along(turns[..i + 1], root.sales))
    }
}

pub fn Tree.turns_to(self, id: NodeId) -> List<Turn> {
  claim result == path_to(@root, id)
  claim node_at(@root, id) is some(found) and leads_to(result, @root.group, found.group)

  if id <= root_id { return [] }

  :fork(best, left, right) = @node(id / 2).end else panic("the tree has no such node")
  is_even = left.group.sales.size == right.group.sales.size
  turn = Turn {
    question: best.question,
    is_yes: id % 2 == 0,
    is_even,
    price: @node(id).group.price,
  }

  @turns_to(id / 2) + [turn]
}
