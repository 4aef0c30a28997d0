// An axis lines homes up by one feature, so that a threshold can slide along it.
import ./sale { Feature, Home, Sale, average_of }

part proofs/axis

// Neighborhoods have no order of their own, so an axis ranks them from cheapest to dearest. One
// that it hasn't seen gets `usual_rank`, which is the middle sale's. Whatever the threshold, such a
// home then follows the larger share of the sales.
pub data Axis { feature: Feature, neighborhoods: List<Text> = [], usual_rank: Int = 0 }

pub spec fn sales_in(name: Text, sales: [Sale]) -> [Sale] {
  sales.filter(sold => sold.home.neighborhood == name)
}

// These are just the sales' neighborhoods, once each, from the cheapest to the dearest.
pub spec fn is_ranking(names: [Text], sales: [Sale]) -> Bool {
  (every sold in sales { names.has(sold.home.neighborhood) })
    and (every name in names { sales_in(name, sales).size > 0 })
    and every later in 0..names.size {
      every earlier in 0..later {
        names[earlier] != names[later]
          and average_of(sales_in(names[earlier], sales))
            <= average_of(sales_in(names[later], sales))
      }
    }
}

pub fn Axis.new(feature: Feature, sales: [Sale]) -> Axis {
  claim result.feature == feature
  claim if feature is :neighborhood { is_ranking(result.neighborhoods, sales) }

  // A home from elsewhere goes left just when more than half of the sales do.
  claim if feature is :neighborhood and sales.size > 0 {
    every threshold: Int {
      (result.usual_rank <= threshold)
        == (2 * sales.count(sold => result.position(sold.home) <= threshold) > sales.size)
    }
  }

  if feature is not :neighborhood { return Axis { feature } }

  var line = Axis { feature, neighborhoods: rank_neighborhoods(sales) }
  if sales.is_empty() { return line }

  ranks = sales.map(sold => line.position(sold.home))
  line.usual_rank = middle(ranks)
  prove every threshold: Int {
    sales.count(sold => line.position(sold.home) <= threshold)
      == ranks.count(rank => rank <= threshold)
  }

  line
}

fn middle(ranks: [Int]) -> Int {
  require ranks.size > 0
  claim every threshold: Int {
    (result <= threshold) == (2 * ranks.count(rank => rank <= threshold) > ranks.size)
  }

  (in_order, half) = (ranks.sorted(), ranks.size / 2)
  prove every threshold: Int {
    (in_order[half] <= threshold) == (ranks.count(rank => rank <= threshold) > half)
  } by {
    counts_past(ranks, in_order, half, threshold)
  }

  in_order[half]
}

// A tie goes to the one whose sale comes first.
fn rank_neighborhoods(sales: [Sale]) -> List<Text> {
  claim is_ranking(result, sales)

  groups = sales.group_by(sold => sold.home.neighborhood)
  var averages = groups.map((name, group) => (sale.average_price(group), name))
  prove every (average, name) in averages { average == average_of(sales_in(name, sales)) }
  averages.sort_by(((average, _)) => average)
  prove every (average, name) in averages { average == average_of(sales_in(name, sales)) }
  averages.map(((_, name)) => name)
}

pub fn Axis.position(self, home: Home) -> Int {
  claim if @feature is :area { result == home.area }
  claim if @feature is :age { result == home.age }
  claim if @feature is :rooms { result == home.rooms }
  claim if @is_stranger(home) { result == @usual_rank }
  claim if @feature is :neighborhood and not @is_stranger(home) {
    @neighborhoods.get(result) == home.neighborhood
  }

  match @feature {
    :area => home.area
    :age => home.age
    :rooms => home.rooms
    :neighborhood => @neighborhoods.find(home.neighborhood) else @usual_rank
  }
}

// Whether the axis has to guess where this home goes.
pub fn Axis.is_stranger(self, home: Home) -> Bool {
  @feature is :neighborhood and not @neighborhoods.has(home.neighborhood)
}

// "Is the home at or below this threshold?" Those that are go left.
pub data Question { axis: Axis, threshold: Int }

pub fn Question.sends_left(self, home: Home) -> Bool { @axis.position(home) <= @threshold }

// At any fork, a home from a neighborhood with no sales there is marked as a stranger, and no other
// is. It goes with the larger side, or with the dearer one if they're the same size.
pub proof fn a_stranger_follows_the_larger_side(sales: [Sale], home: Home, question: Question) {
  require sales.size > 0

  claim if Axis(:neighborhood, sales) returns line and question.axis == line {
    left = sales.count(sold => question.sends_left(sold.home))
    is_new = every sold in sales { sold.home.neighborhood != home.neighborhood }
    line.is_stranger(home) == is_new
      and (not is_new or question.sends_left(home) == (left > sales.size - left))
  }
}
