// An axis lines homes up by one feature, so that a threshold can slide along it.
import ./sale { Feature, Home, Sale }

// Neighborhoods have no order of their own, so an axis ranks them from cheapest to dearest. One
// that it hasn't seen gets `usual_rank`, which is the middle sale's. Whatever the threshold, such a
// home then follows the larger share of the sales.
pub data Axis { feature: Feature, neighborhoods: List<Text> = [], usual_rank: Int = 0 }

pub fn Axis.new(feature: Feature, sales: [Sale]) -> Axis {
  claim result.feature == feature

  if feature is not :neighborhood { return Axis { feature } }

  ranked = rank_neighborhoods(sales)
  ranks = sales.filter_map(sale => ranked.find(sale.home.neighborhood)).sorted()
  Axis { feature, neighborhoods: ranked, usual_rank: ranks.get(ranks.size / 2) else 0 }
}

// A tie goes to the one whose sale comes first.
fn rank_neighborhoods(sales: [Sale]) -> List<Text> {
  var groups = Map<Text, List<Sale>>()
  for sold in sales { groups.get_or_insert(sold.home.neighborhood, []).push(sold) }

  var averages = groups.map((name, group) => (sale.average_price(group), name))
  averages.sort_by(((average, _)) => average)
  averages.map(((_, name)) => name)
}

pub fn Axis.position(self, home: Home) -> Int {
  match @feature {
    :area => home.area
    :age => home.age
    :rooms => home.rooms
    :neighborhood => @neighborhoods.find(home.neighborhood) else @usual_rank
  }
}

// Whether the axis has to guess where this home goes.
pub fn Axis.is_stranger(self, home: Home) -> Bool {
  @feature is :neighborhood and not @neighborhoods.has(home.neighborhood)
}

// "Is the home at or below this threshold?" Those that are go left.
pub data Question { axis: Axis, threshold: Int }

pub fn Question.sends_left(self, home: Home) -> Bool { @axis.position(home) <= @threshold }
