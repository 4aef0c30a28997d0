import ../rules/history
import ../rules/made_up
import ../rules/tree { Limits }

// The box that a limb's leaf or question fills, as its two corners.
fn box_of(limb: Limb) -> (Point, Point)? {
  (half_width, above, below) = match limb.look {
    :leaf(radius) => (max(radius, tag_half_width), radius + tag_height, radius)
    :fork(_, _, width) => (width / 2.0, 10.0, 10.0)
    :hidden => return none
  }

  (
    Point { x: limb.to.x - half_width, y: limb.to.y - above },
    Point { x: limb.to.x + half_width, y: limb.to.y + below },
  )
}

fn overlap(a: (Point, Point), b: (Point, Point)) -> Bool {
  a.0.x < b.1.x and b.0.x < a.1.x and a.0.y < b.1.y and b.0.y < a.1.y
}

test "at every step, nothing overlaps or sticks out, and each sale is a dot in its leaf" {
  sales = made_up.sales(each(0..4))
  aspect = each(0.1, 0.8)
  grown = Tree.grow(sales, Limits { min_leaf: 3, max_depth: 6 }) else panic("there are enough")
  for step in history.steps(grown) {
    layout = lay_out(grown, step.open, aspect)
    boxes = layout.limbs.filter_map(box_of)
    expect boxes.size == 2 * step.open.size + 1
    expect boxes.all(box => boxes.count(other => overlap(box, other)) == 1)
    expect boxes.all(box => box.0.x > layout.left - 0.01 and box.1.x < layout.right + 0.01)
    expect boxes.all(box => -box.0.y < layout.height + 0.01)

    expect layout.dots.map(dot => dot.id) == sales.map(sold => sold.id)
    for leaf in grown.leaves(step.open) {
      box = layout.limbs.filter(limb => limb.id == leaf.id).filter_map(box_of)[0]
      expect leaf.sales.all(
        sold => overlap(box, (layout.dots[sold.id - 1].at, layout.dots[sold.id - 1].at))
      )
    }
  }
}

test "with more sales than dots, every leaf still has one at every step" {
  towns = List.filled_by(8, seed => made_up.sales(seed)).flat_map(town => town)
  sales = List.filled_by(each(401, 1_500), i => Sale { ..towns[i], id: i + 1 })
  grown = Tree.grow(sales, Limits { min_leaf: 1, max_depth: 7 }) else panic("there are enough")
  for step in history.steps(grown) {
    drawn = Set.of(lay_out(grown, step.open, 0.4).dots.map(dot => dot.id))
    leaves = grown.leaves(step.open)
    expect leaves.all(leaf => leaf.sales.any(sold => drawn.has(sold.id)))
    expect drawn.size <= 400 + leaves.size
  }
}
