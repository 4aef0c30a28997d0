// The study that follows from the sales and the settings, and the errors at each of its steps.
import ../rules/score
import ../rules/study { Study }
import ./adjustment
import ./inputs
import ./saved_settings

// This is none if there are too few sales for even one leaf.
pub live current = Study.of(adjustment.sales, saved_settings.settings, held_by: inputs.held_by)

pub live scores = if @current is some(current) { score.scores(current) } else { [] }
pub live best_step = score.best_step(@scores)
