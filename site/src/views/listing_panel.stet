// A listing's path through the tree, its price, and the sales that the price comes from.
import icons { Icon }
import ../rules/appraisal { Appraisal }
import ../rules/sale { Home }
import ../rules/study { Study }
import ../rules/tree { Group, Turn }
import ../state/adjustment
import ../state/inputs
import ../state/listing
import ../state/player
import ../state/results
import ../words
import ./fork_sides { ForkSides }
import ./listing_form { ListingForm }
import ./sale_tables { Comparables }

pub view ListingPanel(study: Study) {
  <div class="listing">
    <ListingForm/>
    if listing.appraised is some(found) and listing.home is some(home) {
      <Path root={study.tree.root.group} home={home} turns={found.turns[..listing.turns_shown]}/>
      if listing.has_arrived { <Verdict found={found} home={home}/> }
    } else {
      <p class="invitation muted">
        <Icon name={icons.route}/>
        "Describe a home and drop it in. It answers a question at each fork, and takes the price of the leaf where it lands."
      </p>
    }
  </div>
}

view Path(root: Group, home: Home, turns: [Turn]) {
  <div>
    <h3>"Its path"</h3>
    <ol class="path">
      <li><span>"All {words.sales(root.sales.size)}"</span><b>{words.dollars(root.price)}</b></li>
      for i, turn in turns key i {
        <li>
          <span>"Is it {words.condition(turn.question)}? " <em>{answer(turn, home)}</em></span>
          <b>{words.dollars(turn.price)}</b>
          <ForkSides question={turn.question}/>
        </li>
      }
    </ol>
    if player.now.open.is_empty() and player.last_step > 0 {
      <p class="muted">"The tree has only one leaf, so every listing gets the same price."</p>
      <button class="small" on.click={skip_ahead(home)}>"Skip to a grown tree"</button>
    }
  </div>
}

fn answer(turn: Turn, home: Home) -> Text {
  if turn.question.axis.is_stranger(home) {
    return if turn.is_even {
      "No sale here is from its neighborhood, and the sides are the same size, so it follows the dearer."
    } else {
      "No sale here is from its neighborhood, so it follows the larger side."
    }
  }

  "{if turn.is_yes { "Yes" } else { "No" }}, {words.trait_of(home, turn.question.axis.feature)}."
}

fn skip_ahead(home: Home) {
  player.go_to(
    if results.best_step is some(best) and results.scores[best].leaves > 1 {
      best
    } else {
      player.fully_grown_step
    }
  )
  listing.drop_in(home)
}

view Verdict(found: Appraisal, home: Home) {
  <div class="outcome" class.detailed={inputs.has_details}>
    <SuggestedPrice found={found} home={home}/>
    <div class="verdict full-width">
      <Comparables key={(found.leaf.id, home)} sales={found.comparables}/>
    </div>
  </div>
}

view SuggestedPrice(found: Appraisal, home: Home) {
  prices = found.comparables.map(sold => sold.price)

  <div class="verdict">
    <div class="summary" role="status">
      <p>
        <small>"Suggested price"</small>
        <strong>{words.dollars(found.leaf.price)}</strong>
        if adjustment.market_used is some(market) {
          <span class="terms">{words.terms(market)}</span>
        }
      </p>
      <p class="basis muted">
        "The average of {prices.size.with_noun("comparable sale", "comparable sales")}, "
        if inputs.has_dates { "adjusted to prices " }
        "from {words.dollars(prices.min() else 0)} to {words.dollars(prices.max() else 0)}."
        if player.score?.held_aside is some(error) {
          " On sales held aside, this tree typically misses by {words.about_dollars(error)}."
        }
        if player.judged is some(judged) {
          " Its median miss is {words.percent(judged.median_miss)}."
        }
      </p>
    </div>
    if listing.traced_sale is some(sold) {
      <p class="actual">
        "This is sale {sold.id}, which went for " <b>{words.dollars(sold.sold_for)}</b>
        if listing.traced_price is some(price) {
          " and is adjusted to " <b>{words.dollars(price)}</b>
        }
        "."
      </p>
    }
    if not found.unfamiliar.is_empty() {
      traits = found.unfamiliar.map(feature => words.trait_of(home, feature)).join(", ")
      <p class="caution warning">
        "Take care: this is beyond every sale that grew the tree ({traits})."
      </p>
    }
  </div>
}
