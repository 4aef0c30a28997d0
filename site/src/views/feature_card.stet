// One feature's search: the sales along it, a threshold that slides, and what each would gain.
import ../drawing/labels
import ../drawing/plot { Mark, Plot }
import ../drawing/scale { Scale, polyline }
import ../rules/sale { Sale }
import ../state/player
import ../words

const width = 320.0
const height = 186.0
const plot_left = 42.0
const plot_right = 314.0
const prices_top = 8.0
const prices_bottom = 104.0
const cuts_top = 124.0
const cuts_bottom = 170.0
const most_dots = 300

// This is the font size of `.label` in feature_card.css.
const label_size = 9.5

// `tallest_cut` is shared by the four cards, so that their curves can be compared by eye.
pub view FeatureCard(plot: Plot, sales: [Sale], tints: Scale, tallest_cut: F64, is_winner: Bool) {
  // This is the mark that the analyst has slid the threshold to.
  var chosen: Size? = none

  live feature = plot.axis.feature
  live searched = player.share_searched(@feature)

  // The marks are plotted as the threshold passes them, and then it goes back to the best.
  live reached = (@searched * F64(plot.marks.size)).ceil().to_int_clamped(0, plot.marks.size)
  live shown = if @searched < 1.0 { @reached - 1 } else { @chosen else plot.best else 0 }
  live across = Scale {
    low: F64(plot.lowest) - 0.5,
    high: F64(plot.highest) + 0.5,
    start: plot_left + 4.0,
    end: plot_right - 4.0,
  }

  live up = Scale.of_dollars(sales.map(sold => F64(sold.price)), prices_bottom, prices_top)

  task forget_choice {
    restart on plot, player.step, player.is_searching

    @chosen = none
  }

  fn slide_to(event: PointerEvent) {
    @chosen = plot.nearest_mark(@across.inverse().at(event.x * width / event.width))
  }

  <article
    class="feature {@feature.name}"
    class.winner={is_winner}
    class.waiting={@searched == 0.0}
  >
    <h3>
      {@feature.label}
      if is_winner and plot.best == @shown { <span class="badge success">"Best split"</span> }
    </h3>
    <svg
      viewBox="0 0 {width} {height}"
      role="img"
      aria-label="Price by {@feature.label.lower_ascii()}"
      on.pointerdown={slide_to(event)}
      on.pointermove={slide_to(event)}
      on.pointerleave={if not event.touch { @chosen = none }}
    >
      <Scatter plot={plot} sales={sales} tints={tints} across={@across} up={@up}/>
      <AxisLabels plot={plot} across={@across}/>
      <Cuts
        marks={plot.marks}
        reached={@reached}
        shown={@shown}
        across={@across}
        tallest={tallest_cut}
      />
      if plot.marks.get(@shown) is some(mark) { <Threshold mark={mark} across={@across} up={@up}/> }
    </svg>
    if plot.marks.get(@shown) is some(mark) {
      <input
        class="sr-only"
        type="range"
        aria-label="{@feature.label} threshold"
        aria-valuetext={words.condition(plot.question(mark))}
        min="0"
        max={plot.marks.size - 1}
        value={@shown}
        on.input={@chosen = value}
      />
      <Readout plot={plot} mark={mark}/>
    } else if not plot.marks.is_empty() {
      <p class="readout muted">"Not tried yet."</p>
    } else {
      <p class="readout muted">"These sales don't differ in {@feature.label.lower_ascii()}."</p>
    }
  </article>
}

view Scatter(plot: Plot, sales: [Sale], tints: Scale, across: Scale, up: Scale) {
  ticks = scale.dollar_ticks(up.low, up.high).filter(tick => up.low <= tick <= up.high)

  for i, tick in ticks key i {
    <line class="grid" x1={plot_left} x2={plot_right} y1={up.at(tick)} y2={up.at(tick)}/>
    <text class="tick" x={plot_left - 4.0} y={up.at(tick) + 3.5}>{words.short_dollars(tick)}</text>
  }
  for i in 0..sales.size by sales.size.ceil_div(most_dots) {
    sold = sales[i]

    // Homes that tie are nudged apart, but never as far as a threshold.
    nudge = 0.5 * (F64(sold.id * 37 % 101) / 100.0 - 0.5)
    x = across.at(F64(plot.axis.position(sold.home)) + nudge)
    <circle
      class="sale tinted"
      cx={x}
      cy={up.at(F64(sold.price))}
      r={if sales.size < 40 { 3.5 } else { 2.5 }}
      style.--tint={tints.tint(sold.price)}
    />
  }
}

view AxisLabels(plot: Plot, across: Scale) {
  if plot.axis.feature is :neighborhood {
    unit = label_size / 100.0
    room = ((across.end - across.start) / unit).floor().to_int() else panic("a chart has a width")
    for label in labels.of_neighborhoods(plot.axis.neighborhoods, room) key label.rank {
      <text
        class="label"
        x={across.at(F64(label.rank))}
        y={height - 3.0}
        textLength={F64(label.width) * unit}
        lengthAdjust="spacingAndGlyphs"
      >
        {label.text}
      </text>
    }
  } else {
    for tick in across.ticks_within(7).filter_map(tick => tick.to_int()) key tick {
      <text class="label" x={across.at(F64(tick))} y={height - 3.0}>{tick.with_commas()}</text>
    }
  }
}

view Cuts(marks: [Mark], reached: Size, shown: Int, across: Scale, tallest: F64) {
  up = Scale { low: 0.0, high: tallest, start: cuts_bottom, end: cuts_top }
  plotted = marks[..reached]
  tip_of = plotted.map(mark => (across.at(mark.place()), up.at(mark.cut)))

  <rect
    class="well"
    x={plot_left}
    y={cuts_top - 8.0}
    width={plot_right - plot_left}
    height={cuts_bottom - cuts_top + 8.0}
    rx="3"
  />
  <text class="tick" x={plot_left - 4.0} y={cuts_top + 3.5}>{words.short_dollars(tallest)}</text>
  <text class="tick" x={plot_left - 4.0} y={cuts_bottom - 13.0}>"error"</text>
  <text class="tick" x={plot_left - 4.0} y={cuts_bottom - 2.0}>"cut"</text>
  <g class="stems" stroke-width={(120.0 / F64(marks.size + 1)).clamp(1.0, 6.0)}>
    <path class="forbidden" d={stems(plotted.filter(mark => not mark.is_permitted), across, up)}/>
    <path class="permitted" d={stems(plotted.filter(mark => mark.is_permitted), across, up)}/>
  </g>
  <polyline class="curve" points={polyline(tip_of)}/>
  if tip_of.get(shown) is some((x, y)) { <circle class="tip" cx={x} cy={y} r="3.5"/> }
}

fn stems(marks: [Mark], across: Scale, up: Scale) -> Text {
  var path = ""
  for mark in marks {
    (x, top) = (across.at(mark.place()), up.at(mark.cut))
    path.add("M{x.to_fixed(1)} {cuts_bottom}V{top.to_fixed(1)}")
  }

  path
}

// The threshold, and the price that each side of it would get.
view Threshold(mark: Mark, across: Scale, up: Scale) {
  x = across.at(mark.place())
  (left, right) = (up.at(mark.trial.left.average()), up.at(mark.trial.right.average()))

  <g class="threshold" class.forbidden={not mark.is_permitted}>
    <line class="blade" x1={x} x2={x} y1="2" y2={cuts_bottom}/>
    <line class="average" x1={plot_left} x2={x} y1={left} y2={left}/>
    <line class="average" x1={x} x2={plot_right} y1={right} y2={right}/>
    <rect x={x - 5.0} y={prices_bottom + 1.0} width="10" height="10" rx="3"/>
  </g>
}

view Readout(plot: Plot, mark: Mark) {
  (left, right) = (mark.trial.left, mark.trial.right)

  <p class="readout">
    <b>{words.short_condition(plot.question(mark))}</b>
    if mark.is_permitted {
      <span>"cuts error by {words.about_dollars(mark.cut)}"</span>
    } else {
      <span class="danger">"leaves too few sales"</span>
    }
    <small>"Yes: {left.count.with_commas()} at {words.short_dollars(left.average())}"</small>
    <small>"No: {right.count.with_commas()} at {words.short_dollars(right.average())}"</small>
  </p>
}
