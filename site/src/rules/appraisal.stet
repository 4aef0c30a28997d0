// Prices a listing, and finds the sales that its price comes from.
import ./axis { Axis }
import ./sale { Feature, Home, Sale, is_average }
import ./tree { Group, OpenForks, Tree, Turn, leads_to, path_to }

const measures = [Feature.area, Feature.age, Feature.rooms]

// `unfamiliar` lists the features in which the listing is unlike every sale that grew the tree.
pub data Appraisal {
  leaf: Group,
  turns: List<Turn>,
  comparables: List<Sale>,
  unfamiliar: List<Feature>,
}

pub fn appraise(grown: Tree, home: Home, open: OpenForks) -> Appraisal {
  claim result.leaf == grown.leaf_for(home, open)
  claim is_permutation(result.comparables, result.leaf.sales)

  // A price never rests on too few sales, or on one that the tree wasn't grown from.
  claim result.comparables.size >= grown.limits.min_leaf
  claim every sold in result.comparables { grown.root.group.sales.has(sold) }
  claim is_average(result.leaf.price, result.comparables)

  // The path has the tree's questions and the home's own answers, and ends at that same price.
  claim result.turns == path_to(grown.root, result.leaf.id)
  claim every turn in result.turns { turn.is_yes == turn.question.sends_left(home) }
  claim leads_to(result.turns, grown.root.group, result.leaf)

  proof tree.answers_are_its_own(grown, grown.root, home, open)
  leaf = grown.leaf_for(home, open)
  ranges = measures.map(feature => range_of(feature, grown.root.group.sales))
  Appraisal {
    leaf,
    turns: grown.turns_to(leaf.id),
    comparables: leaf.sales.sorted_by(sold => distance(home, sold.home, ranges)),
    unfamiliar: unfamiliar(home, grown.root.group.sales, ranges),
  }
}

data Range { line: Axis, low: Int, high: Int }

fn range_of(feature: Feature, sales: [Sale]) -> Range {
  line = Axis { feature }
  positions = sales.map(sold => line.position(sold.home))
  Range { line, low: positions.min() else 0, high: positions.max() else 0 }
}

// Each difference counts in thousandths of its feature's range, and another neighborhood as 250.
fn distance(a: Home, b: Home, ranges: [Range]) -> Int {
  apart = ranges.sum(range => {
    1_000 * (range.line.position(a) - range.line.position(b)).abs() / max(1, range.high - range.low)
  })

  if a.neighborhood == b.neighborhood { apart } else { apart + 250 }
}

fn unfamiliar(home: Home, sales: [Sale], ranges: [Range]) -> List<Feature> {
  var features = List<Feature>()
  for range in ranges {
    if not (range.low <= range.line.position(home) <= range.high) {
      features.push(range.line.feature)
    }
  }

  if sales.all(sold => sold.home.neighborhood != home.neighborhood) { features.push(:neighborhood) }
  features
}
