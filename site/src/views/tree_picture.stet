// The tree, with a dot for each sale in the leaf where it sits.
import icons { Icon }
import extra/zoomable { Zoomable }
import ../drawing/layout { Limb }
import ../drawing/scale { Scale }
import ../rules/tree { NodeId, Tree }
import ../state/bench
import ../state/listing
import ../state/player
import ../words

const height = 376.0
const ground = 364.0
const largest_zoom = 2.0

var window_width = 0

// A small window gets a narrower picture, so that a young tree isn't tiny between empty margins.
live width = match @window_width {
  0..=639 => 440.0
  640..=1_199 => 780.0
  else => 960.0
}

task follow_window {
  loop {
    @window_width = Window.size().0
    await Window.wait_for(["resize"])
  }
}

pub view TreePicture(grown: Tree) {
  live plan = layout.lay_out(grown, player.now.open, ground / @width)
  live tints = scale.price_tints(grown.root.group.sales)

  // The picture draws back as the tree grows, so that all of it is always in view.
  live zoom = min(
    largest_zoom,
    min((@width - 24.0) / (@plan.right - @plan.left), (ground - 10.0) / @plan.height),
  )
  live trunk_x = @width / 2.0 - @zoom * (@plan.left + @plan.right) / 2.0

  <Zoomable label="The tree" class="orchard">
    <svg viewBox="0 0 {@width} {height}" role="group" aria-label="Forks and leaves">
      <g class="moves" style.transform="translate({@trunk_x}px, {ground}px) scale({@zoom})">
        for limb in @plan.limbs { <Branch limb={limb}/> }
        <ellipse class="soil" cx="0" cy="14" rx="150" ry="20"/>
        for limb in @plan.limbs { <Joint limb={limb} tint={@tints.tint(limb.price)}/> }
        for dot in @plan.dots {
          <circle
            class="dot moves tinted"
            r="3.3"
            style.--tint={@tints.tint(dot.price)}
            style.transform="translate({dot.at.x}px, {dot.at.y}px)"
          />
        }
        if @plan.limbs.first_where(limb => listing.place == limb.id) is some(limb) {
          <House limb={limb}/>
        }
      </g>
    </svg>
  </Zoomable>
  <Legend tints={@tints} sales_per_dot={@plan.sales_per_dot}/>
}

view Branch(limb: Limb) {
  (from, to) = (limb.from, limb.to)
  rise = to.y - from.y

  <path
    class="branch"
    class.trail={listing.place is some(place) and tree.is_within(place, limb.id)}
    class.hidden={limb.look is :hidden}
    stroke-width={limb.thickness}
    d="M {from.x} {from.y} C {from.x} {from.y + 0.55 * rise} {to.x} {from.y + 0.35 * rise} {to.x} {to.y}"
  />
}

view Joint(limb: Limb, tint: F64) {
  price = "{words.sales(limb.count)} at {words.dollars(limb.price)}"

  <g class="moves" style.transform="translate({limb.to.x}px, {limb.to.y}px)">
    match limb.look {
      :leaf(radius) => <Handle
        class="leaf tinted"
        node={limb.id}
        description={price}
        style.--tint={tint}
      >
        <circle r={radius}/>
        <text y={-radius - 5.0}>{words.short_dollars(F64(limb.price))}</text>
      </Handle>
      :fork(label, question, room) => <Handle
        class="fork"
        node={limb.id}
        description="Is it {question}?"
      >
        <rect x={-room / 2.0} y="-10" width={room} height="20" rx="10"/>
        <text y="3.8">{label}</text>
      </Handle>
      :hidden => {}
    }
  </g>
}

// SVG has no buttons, so this stands in for one.
view Handle(node: NodeId, description: Str, children: view(), ...g) {
  <g
    class="joint"
    role="button"
    tabindex="0"
    aria-label={description}
    class.searched={player.is_searching and player.examined == node}
    aria-pressed={bench.showing is :search and player.examined == node}
    data-tip={description}
    on.click={player.examine(node)}
    on.keydown.enter={player.examine(node)}
    on.keydown.space.prevent={player.examine(node)}
    ...
  >
    children()
  </g>
}

// The listing hangs just under the fork or leaf that it has reached.
view House(limb: Limb) {
  drop = 7.0 + if limb.look is :leaf(radius) { radius } else { 12.0 }

  <g class="house moves" style.transform="translate({limb.to.x}px, {limb.to.y + drop}px)">
    <circle r="11"/>
    <g transform="translate(-7 -7)"><Icon name={icons.house} width="14" height="14"/></g>
  </g>
}

view Legend(tints: Scale, sales_per_dot: Int) {
  <p class="legend">
    <span>
      if sales_per_dot == 1 {
        "Each dot is a sale:"
      } else {
        "One sale in {sales_per_dot} is drawn, and at least one in each leaf:"
      }
      " {words.short_dollars(tints.low)}"
      <span class="ramp" role="img" aria-label="to"></span>
      {words.short_dollars(tints.high)}
    </span>
    <span>"At each fork, yes goes left and no goes right."</span>
  </p>
}
