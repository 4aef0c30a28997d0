// The sales and the settings, and the study that follows from them.
import ./rules/made_up
import ./rules/study { Settings, Study }
import ./rules/tree { Limits }

// This town was chosen because its tree shows plainly why pruning helps.
const first_town = 18

const usual_settings = Settings {
  limits: Limits { min_leaf: 4, max_depth: 6 },
  held_percent: 25,
  draw: 1,
}

pub live sales = made_up.sales(first_town)
pub live settings = usual_settings

// This is none if there are too few sales for even one leaf.
pub live current = Study.of(@sales, @settings)
