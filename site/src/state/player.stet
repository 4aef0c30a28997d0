// Which step of growing and pruning is showing, and the animation that leads to the next.
import ../rules/history { Step }
import ../rules/judgment
import ../rules/sale { Feature }
import ../rules/tree { NodeId }
import ./adjustment
import ./bench
import ./inputs
import ./results
import ./saved_sales
import ./saved_settings

const search_time = 3_600ms
const shortest_search_time = 600ms
const rest_time = 750ms

// The threshold slides for this share of a search, and then rests on the winner.
const sliding_share = 0.85

// A search for a leaf's split. `progress` runs from 0 to 1.
data Search { leaf: NodeId, progress: F64 }

pub var step = 0
var search: Search? = none

// The step can't tell this, since it's 0 too while the settings allow no split.
var has_growth_begun = false

// The fork or leaf that the analyst has clicked since the last step.
var picked: NodeId? = none

live steps = results.current?.steps else []

pub live last_step = max(0, @steps.size - 1)
pub live fully_grown_step = @steps.count(taken => taken.move is :split(_))
pub live now = @steps.get(@step) else Step { move: :plant, open: Set() }
pub live next_move = @steps.get(@step + 1)?.move

pub live score = results.scores.get(@step)
pub live score_before = results.scores.get(@step - 1)

pub live judged = if results.current is some(study) {
  judgment.judge(study, @now.open)
} else {
  none
}

pub live is_searching = @search is not none
pub live is_playing = play.running

// The fork or leaf whose search is showing.
pub live examined = @search?.leaf else @picked else match @now.move {
  :plant => tree.root_id
  :split(id) | :prune(id) => id
}

// How much of a feature's axis the threshold has covered, from 0 to 1. The features take turns.
pub fn share_searched(feature: Feature) -> F64 {
  progress = @search?.progress else return 1.0
  (progress / sliding_share * F64(Feature.all.size) - F64(Int(feature))).clamp(0.0, 1.0)
}

task start_over {
  restart on saved_sales.source

  @has_growth_begun = false
  go_to(0)
}

// The old step means nothing in the new tree, so this shows all that the new settings allow.
task regrow {
  restart on saved_settings.settings, adjustment.market_used, inputs.held_by

  go_to(if @has_growth_begun { @fully_grown_step } else { 0 })
}

// Whatever the analyst does takes over from the animation.
pub fn stop() {
  play.stop()
  step_once.stop()
  @search = none
}

pub fn go_to(wanted: Int) {
  stop()
  show(wanted)
}

fn show(wanted: Int) {
  @step = wanted.clamp(0, @last_step)
  if @last_step > 0 { @has_growth_begun = @step > 0 }
  @picked = none
  @search = none
}

pub fn examine(id: NodeId) {
  stop()
  @picked = id
  bench.show(:search)
}

// During a search, this skips to its end.
pub fn forward() {
  if @is_searching { return go_to(@step + 1) }

  stop()
  step_once()
}

// During a search, this only calls it off.
pub fn back() {
  go_to(if @is_searching { @step } else { @step - 1 })
}

pub fn play_or_pause() {
  if @is_playing { return stop() }

  if @step == @last_step { go_to(0) }
  step_once.stop()
  play()
}

action step_once() {
  restart if running

  await take_step(search_time)
}

// Plays until there's something to look at: the fully grown tree, its best pruning, or the end.
action play() {
  restart if running

  loop {
    // Each search is quicker than the last, since the idea is clear after the first few.
    await take_step(max(shortest_search_time, search_time / (@step + 1)))
    if @step == @fully_grown_step or @step == @last_step { return }
    if @step > @fully_grown_step and results.best_step == @step { return }
    await sleep(rest_time)
  }
}

// Nobody is kept waiting for a search that they can't see.
fn take_step(duration: Duration) {
  if @next_move is some(:split(leaf)) and bench.showing is :search {
    await slide_thresholds(leaf, duration)
  }

  show(@step + 1)
}

fn slide_thresholds(leaf: NodeId, duration: Duration) {
  var progress = @search?.progress else 0.0
  @search = Search { leaf, progress }

  var last_frame = await Window.next_frame()
  while progress < 1.0 {
    frame = await Window.next_frame()

    // A hidden tab gets no frames, so a long gap counts as a short one.
    progress += min(frame - last_frame, 250.0) / F64(duration.ms())
    last_frame = frame
    @search = Search { leaf, progress }
  }
}
