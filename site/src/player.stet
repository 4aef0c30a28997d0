// Which step of growing and pruning is showing.
import ./inputs
import ./rules/history { Step }
import ./rules/tree { NodeId }

pub var step = 0

// The fork or leaf that the analyst has clicked since the last step.
var picked: NodeId? = none

live steps = inputs.current?.steps else []

pub live last_step = max(0, @steps.size - 1)
pub live now = @steps.get(@step) else Step { move: :plant, open: Set() }
pub live next_move = @steps.get(@step + 1)?.move

pub live fully_grown_step = @steps.count(taken => taken.move is :split(_))

// The fork or leaf whose search is showing.
pub live examined = @picked else match @now.move {
  :plant => tree.root_id
  :split(id) | :prune(id) => id
}

task start_over {
  restart on inputs.source

  go_to(0)
}

// The old step means nothing in the new tree, so this shows all that the new settings allow.
task regrow {
  restart on inputs.settings

  go_to(if @step == 0 { 0 } else { @fully_grown_step })
}

pub fn go_to(wanted: Int) {
  @step = wanted.clamp(0, @last_step)
  @picked = none
}

pub fn examine(id: NodeId) { @picked = id }

pub fn forward() { go_to(@step + 1) }

pub fn back() { go_to(@step - 1) }
