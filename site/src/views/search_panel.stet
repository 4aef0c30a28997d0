// The search for the best split of one fork or leaf.
import ../drawing/plot
import ../drawing/scale
import ../rules/tree { Limits, Node, NodeId, Tree }
import ../state/player
import ../words
import ./feature_card { FeatureCard }
import ./fork_sides { ForkSides }

pub view SearchPanel(grown: Tree, id: NodeId) {
  live node = grown.node(id)
  live sales = @node.group.sales
  live plots = plot.plots(@sales, grown.limits.min_leaf)
  live tints = scale.price_tints(grown.root.group.sales)
  live tallest_cut =
    max(1.0, @plots.flat_map(found => found.marks.map(mark => mark.cut)).max() else 0.0)
  live winner = if @node.end is :fork(split, _, _) {
    some(split.question.axis.feature)
  } else {
    none
  }

  live is_decided = player.share_searched(:neighborhood) == 1.0

  <header>
    <p class="group">
      <b>{words.sales(@sales.size)}</b>
      for i, turn in grown.turns_to(id) key i {
        <span class="badge">{words.short_answer(turn)}</span>
      }
      <span>
        "have a typical error of {words.about_dollars(plot.typical_error(@sales))} at one price."
      </span>
    </p>
    <p class="verdict muted">{verdict(@node, grown.limits)}</p>
  </header>
  <div class="features">
    for i, each_plot in @plots key i {
      <FeatureCard
        plot={each_plot}
        sales={@sales}
        tints={@tints}
        tallest_cut={@tallest_cut}
        is_winner={@is_decided and @winner == each_plot.axis.feature}
      />
    }
  </div>
  if @is_decided and @node.end is :fork(split, _, _) {
    <ForkSides question={split.question} is_open/>
  }
}

fn verdict(node: Node, limits: Limits) -> Text {
  if node.end is :fork(_, _, _) {
    return "Slide across a chart, or pick a fork or a leaf above. Gray bars would leave too few sales."
  }

  if node.group.depth == limits.max_depth {
    return "This leaf can't be split, since it has had its {limits.max_depth.with_noun("question", "questions")}."
  }

  if node.group.sales.size / 2 < limits.min_leaf {
    return "This leaf can't be split, since each side would need {words.sales(limits.min_leaf)}."
  }

  "This leaf can't be split, since no permitted threshold that was tried cuts its error."
}
