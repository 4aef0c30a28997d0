// Where each part of the tree is drawn. The trunk's foot is at (0, 0), and y is negative above it.
import ../rules/axis { Question }
import ../rules/sale { Sale }
import ../rules/tree { Group, Node, NodeId, OpenForks, Tree }
import ../words

const level_height = 58.0
const trunk_height = 52.0
const dot_spacing = 4.3
const gap = 5.0

// A leaf's price is written just above it.
const tag_height = 18.0
const tag_half_width = 19.0

// Each level owns a band of the picture, which begins this far below its line.
const band_depth = 20.0

// A larger tree draws only some of its sales, so that they can still be seen to move.
const most_dots = 400

pub data Point { x: F64, y: F64 }

pub type Look = leaf(radius: F64) | fork(label: Text, question: Text, width: F64) | hidden

// A node, with the branch that leads to it. One that's hidden waits inside the leaf that it would
// grow from, so that it can be seen to grow out and to shrink back.
pub data Limb {
  key id: NodeId,
  from: Point,
  to: Point,
  thickness: F64,
  count: Int,
  price: Int,
  look: Look,
}

pub data Dot { key id: Int, at: Point, price: Int }

pub data Layout {
  limbs: List<Limb> = [],
  dots: List<Dot> = [],
  left: F64,
  right: F64,
  rise: F64,
  height: F64 = 0.0,
  sales_per_dot: Int,
}

// How far a subtree reaches to each side of its root, at each level from there up.
data Span { left: F64, right: F64 }

// `spread` is how far each of the node's children is to the side of it.
data Shape { spread: F64 = 0.0, outline: List<Span>, look: Look }

// `aspect` is the height of the space that the tree has, divided by its width.
pub fn lay_out(grown: Tree, open: OpenForks, aspect: F64) -> Layout {
  total = grown.root.group.sales.size
  sales_per_dot = total.ceil_div(most_dots)
  var shapes = Map<NodeId, Shape>()
  outline = measure(edit shapes, grown.root, open, sales_per_dot)

  left = outline.map(span => span.left).min() else 0.0
  right = outline.map(span => span.right).max() else 0.0

  // A very wide tree has its levels drawn further apart, so that it still fills the space.
  rise = max(level_height, (aspect * (right - left) - trunk_height) / F64(outline.size))
  var layout = Layout { left, right, rise, sales_per_dot }
  foot = Point { x: 0.0, y: 0.0 }
  layout.place(grown.root, foot, Point { ..foot, y: -max(trunk_height, 0.7 * rise) }, shapes, total)

  // The dots keep one order, since moving an element in the page would cut its animation short.
  layout.dots.sort_by(dot => dot.id)
  layout
}

// Records the shape of each node that shows, and returns this one's outline.
fn measure(
  edit shapes: Map<NodeId, Shape>,
  node: Node,
  open: OpenForks,
  sales_per_dot: Int,
) -> List<Span> {
  shape = match node.end {
    :fork(split, left, right) if open.has(node.group.id) => {
      on_left = measure(edit shapes, left, open, sales_per_dot)
      on_right = measure(edit shapes, right, open, sales_per_dot)
      fork_shape(split.question, on_left, on_right)
    }
    else => leaf_shape(drawn_sales(node.group, sales_per_dot).size)
  }

  shapes[node.group.id] = shape
  shape.outline
}

fn drawn_sales(group: Group, sales_per_dot: Int) -> List<Sale> {
  claim result.size > 0 and every sold in result { group.sales.has(sold) }

  drawn = group.sales.filter(sold => sold.id % sales_per_dot == 0)
  if drawn.is_empty() { [group.sales[0]] } else { drawn }
}

fn leaf_shape(dots: Int) -> Shape {
  radius = dot_spacing * F64(dots).sqrt() + 5.0
  reach = max(radius, tag_half_width)
  levels = ((2.0 * radius + tag_height) / level_height).ceil().to_int_clamped(1, 9)
  Shape { outline: List.filled(levels, Span { left: -reach, right: reach }), look: :leaf(radius) }
}

// Pushes the two sides as close together as they go without touching at any level.
fn fork_shape(question: Question, on_left: [Span], on_right: [Span]) -> Shape {
  var spread = 26.0
  for level in 0..min(on_left.size, on_right.size) {
    spread = max(spread, (on_left[level].right - on_right[level].left + gap) / 2.0)
  }

  label = words.short_condition(question)
  width = 5.9 * F64(label.char_count()) + 12.0
  var outline: List<Span> = [Span { left: -width / 2.0, right: width / 2.0 }]
  for level in 0..max(on_left.size, on_right.size) {
    outline.push(Span {
      left: if level < on_left.size {
        on_left[level].left - spread
      } else {
        on_right[level].left + spread
      },
      right: if level < on_right.size {
        on_right[level].right + spread
      } else {
        on_left[level].right - spread
      },
    })
  }

  Shape { spread, outline, look: :fork(label, words.condition(question), width) }
}

fn Layout.place(
  edit self,
  node: Node,
  from: Point,
  slot: Point,
  shapes: Map<NodeId, Shape>,
  total: Int,
) {
  group = node.group
  shape = shapes.get(group.id) else Shape { outline: [], look: :hidden }

  // A large leaf is lifted, so that it doesn't hang into the level below.
  lift = if shape.look is :leaf(radius) { max(0.0, radius - band_depth) } else { 0.0 }
  to = Point { ..slot, y: slot.y - lift }
  count = group.sales.size
  thickness = 1.0 + 17.0 * (F64(count) / F64(total)).pow(0.65)
  @limbs.push(Limb {
    id: group.id,
    from,
    to,
    thickness,
    count,
    price: group.price,
    look: shape.look,
  })

  if shape.look is :leaf(radius) {
    @height = max(@height, radius + tag_height - to.y)
    @scatter(drawn_sales(group, @sales_per_dot), to)
  }

  :fork(_, left, right) = node.end else return
  y = if shape.look is :fork(..) { to.y - @rise } else { to.y }
  @place(left, to, Point { x: to.x - shape.spread, y }, shapes, total)
  @place(right, to, Point { x: to.x + shape.spread, y }, shapes, total)
}

// Packs the sales round a point as a sunflower packs its seeds.
fn Layout.scatter(edit self, sales: [Sale], center: Point) {
  golden_angle = 2.399963
  for i, sold in sales {
    distance = if sales.size == 1 { 0.0 } else { dot_spacing * (F64(i) + 0.5).sqrt() }
    angle = golden_angle * F64(i)
    at = Point { x: center.x + distance * angle.cos(), y: center.y + distance * angle.sin() }
    @dots.push(Dot { id: sold.id, at, price: sold.price })
  }
}
