// The listing that has been dropped into the tree, and how far along its path it has got.
import ../rules/appraisal
import ../rules/sale { Home, Sale }
import ../rules/tree { NodeId }
import ./adjustment
import ./bench
import ./player
import ./results
import ./saved_sales

const time_at_each_fork = 700ms

var dropped_home: Home? = none

// Holding other sales aside can change how a neighborhood is spelled.
pub live home =
  @dropped_home.map(dropped => results.current?.spellings.respell(dropped) else dropped)

// The past sale that the listing was copied from, if it was.
pub var traced_sale: Sale? = none

// What that sale counts for now, since the market may have been changed after it was traced.
pub live traced_price: Int? = if @traced_sale is some(sold)
    and adjustment.market_used is some(market) {
  market.adjust([sold])[0].price
} else {
  none
}

// Tracing the same sale again doesn't change the listing, but should still fill in the form.
pub var trace_count = 0

// This is none once the listing has arrived, so that it then follows the tree at once.
var turns_taken: Size? = none

// The listing is priced by whichever tree is showing.
pub live appraised = if results.current is some(study) and @home is some(home) {
  appraisal.appraise(study.tree, home, player.now.open)
} else {
  none
}

live turn_count = @appraised?.turns.size else 0

pub live turns_shown = min(@turns_taken else @turn_count, @turn_count)
pub live has_arrived = @turns_shown == @turn_count

// The node that the tree marks with a house.
pub live place: NodeId? = if bench.showing is :listing {
  @appraised.map(found => found.leaf.id >> (@turn_count - @turns_shown))
} else {
  none
}

task forget {
  restart on saved_sales.source

  @dropped_home = none
  @traced_sale = none
}

pub fn trace_sale(sold: Sale) {
  @traced_sale = sold
  @trace_count += 1
  bench.show(:listing)
  drop_in(sold.home)
}

pub action drop_in(dropped: Home) {
  restart if running

  if @traced_sale?.home != dropped { @traced_sale = none }
  @dropped_home = dropped
  @turns_taken = 0
  while not @has_arrived {
    await sleep(time_at_each_fork)
    @turns_taken = @turns_shown + 1
  }

  @turns_taken = none
}
