// Which step of growing and pruning is showing.
import ./inputs
import ./rules/history { Step }

pub var step = 0

live steps = inputs.current?.steps else []

pub live last_step = max(0, @steps.size - 1)
pub live now = @steps.get(@step) else Step { move: :plant, open: Set() }
pub live next_move = @steps.get(@step + 1)?.move

pub fn go_to(wanted: Int) { @step = wanted.clamp(0, @last_step) }

pub fn forward() { go_to(@step + 1) }

pub fn back() { go_to(@step - 1) }
