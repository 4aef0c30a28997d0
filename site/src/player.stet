// Which step of growing and pruning is showing.
import ./inputs
import ./rules/history { Step }

pub var step = 0

live steps = inputs.current?.steps else []

pub live last_step = max(0, @steps.size - 1)
pub live now = @steps.get(@step) else Step { move: :plant, open: Set() }
pub live next_move = @steps.get(@step + 1)?.move

pub live fully_grown_step = @steps.count(taken => taken.move is :split(_))

task start_over {
  restart on inputs.source

  go_to(0)
}

// The old step means nothing in the new tree, so this shows all that the new settings allow.
task regrow {
  restart on inputs.settings

  if @step > 0 { go_to(@fully_grown_step) }
}

pub fn go_to(wanted: Int) { @step = wanted.clamp(0, @last_step) }

pub fn forward() { go_to(@step + 1) }

pub fn back() { go_to(@step - 1) }
