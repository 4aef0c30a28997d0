// The pricing error at each step, on the sales that are held aside and on those used for growing.
import icons { Icon }
import ../drawing/scale { Scale, polyline }
import ../rules/score { Score }
import ../rules/study { Study }
import ../state/player
import ../state/results
import ../words

const width = 360.0
const height = 190.0
const plot_left = 44.0
const plot_right = 352.0
const plot_top = 20.0
const plot_bottom = 180.0

pub view ErrorPanel(study: Study) {
  now = player.score else return
  before = player.score_before

  <section class="panel errors" aria-label="Pricing error">
    <h2>"Typical pricing error " <small>"with {words.leaves(now.leaves)}"</small></h2>
    <dl>
      <Figure
        class="held"
        title="{study.held_aside.size.with_commas()} held aside"
        error={now.held_aside}
        before={before?.held_aside}
      />
      <Figure
        class="growing"
        title="{study.tree.root.group.sales.size.with_commas()} used for growing"
        error={now.growing}
        before={before?.growing}
      />
    </dl>
    if player.judged is some(judged) {
      <p class="judgment">
        "Held aside:"
        <span>"lean " <b>{words.lean(judged.lean)}</b></span>
        <span>"median miss " <b>{words.percent(judged.median_miss)}</b></span>
      </p>
    }
    <div>
      <Chart scores={results.scores}/>
      <input
        type="range"
        aria-label="Step"
        min="0"
        max={player.last_step}
        value={player.step}
        on.input={player.go_to(value)}
      />
    </div>
    <Lowest/>
  </section>
}

view Figure(title: Str, error: F64?, before: F64?, ...div) {
  <div ...>
    <dt>{title}</dt>
    if error is some(amount) {
      <dd class="amount">{words.about_dollars(amount)}</dd>
      <dd class="change">
        if before is some(earlier) {
          {words.error_change(earlier, amount)}
        } else {
          "before any split"
        }
      </dd>
    } else {
      <dd class="change">"Hold some aside to check the tree."</dd>
    }
  </div>
}

view Chart(scores: [Score]) {
  live held = scores.filter_map(score => score.held_aside)
  live growing = scores.map(score => score.growing)
  live ticks =
    scale.dollar_ticks((@held + @growing).min() else 0.0, (@held + @growing).max() else 0.0)
  live across = Scale { low: 0.0, high: F64(scores.size - 1), start: plot_left, end: plot_right }
  live up = Scale.across(@ticks, plot_bottom, plot_top)
  live turn = @across.at(F64(player.fully_grown_step))

  fn go_to_pointer(event: PointerEvent) {
    steps = @across.inverse()
    player.go_to(
      steps.at(event.x * width / event.width).round().to_int_clamped(0, player.last_step)
    )
  }

  // The slider does the same for a keyboard.
  <div role="presentation" on.click={go_to_pointer(event)}>
    <svg viewBox="0 0 {width} {height}" role="img" aria-label="The error at each step">
      if scores.size > 1 {
        <rect
          class="pruning"
          x={@turn}
          y="0"
          width={plot_right - @turn}
          height={plot_bottom}
          rx="4"
        />
        <text class="phase" x={(plot_left + @turn) / 2.0} y="13">"Growing"</text>
        <text class="phase" x={(@turn + plot_right) / 2.0} y="13">"Pruning"</text>
      }
      for i, tick in @ticks key i {
        <line class="grid" x1={plot_left} x2={plot_right} y1={@up.at(tick)} y2={@up.at(tick)}/>
        <text class="tick" x={plot_left - 6.0} y={@up.at(tick) + 3.5}>
          {words.short_dollars(tick)}
        </text>
      }
      if results.best_step is some(best) and @held.get(best) is some(lowest) {
        <circle class="lowest" cx={@across.at(F64(best))} cy={@up.at(lowest)} r="7"/>
      }
      <Line class="growing" errors={@growing} across={@across} up={@up}/>
      <Line class="held" errors={@held} across={@across} up={@up}/>
    </svg>
  </div>
}

// The steps that are still to come are drawn faintly.
view Line(errors: [F64], across: Scale, up: Scale, ...g) {
  live points = List.filled_by(errors.size, step => (across.at(F64(step)), up.at(errors[step])))

  (x, y) = @points.get(player.step) else return
  <g ...>
    <polyline class="ahead" points={polyline(@points)}/>
    <polyline class="so-far" points={polyline(@points[..player.step + 1])}/>
    <circle class="now" cx={x} cy={y} r="4"/>
  </g>
}

view Lowest() {
  best = results.best_step else return
  error = results.scores[best].held_aside else return

  <button
    class="small lowest-button"
    aria-pressed={player.step == best}
    on.click={player.go_to(best)}
  >
    <Icon name={icons.circle}/>
    "Lowest held aside: {words.about_dollars(error)} with {words.leaves(results.scores[best].leaves)}"
  </button>
}
