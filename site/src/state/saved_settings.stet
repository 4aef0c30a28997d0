// The settings, which this browser remembers.
import json { Json }
import storage
import time { YearMonth }
import ../rules/market { Change }
import ../rules/study { HeldBy, Settings }
import ../rules/tree { Limits }

const usual_settings = Settings {
  limits: Limits { min_leaf: 4, max_depth: 6 },
  held_percent: 25,
  draw: 1,
}

// These count only for a paste with a date column. `as_of` is none until she sets it. `change` is
// the one that she typed, which is kept while the one from the sales is in use.
pub data DatedSettings {
  change: Change = 0.0,
  as_of: YearMonth? = none,
  held_by: HeldBy = :lot,
  is_from_sales: Bool = false,
}

DatedSettings is Json

live saved = storage.slot("price-tree-settings", usual_settings)
live saved_dated = storage.slot("price-tree-dated-settings", DatedSettings {})

pub live settings = @saved.value
pub live dated = @saved_dated.value

pub fn set_limits(limits: Limits) { @saved.set(Settings { ..@settings, limits }) }

pub fn hold_aside(held_percent: study.Percent) {
  @saved.set(Settings { ..@settings, held_percent })
}

pub fn draw_again() {
  @saved.set(Settings { ..@settings, draw: Random.below(1_000_000_000) })
}

pub fn set_market_change(change: Change) { @saved_dated.change(it => it.change = change) }

pub fn take_change_from_sales(is_ticked: Bool) {
  @saved_dated.change(it => it.is_from_sales = is_ticked)
}

pub fn price_as_of(month: YearMonth) { @saved_dated.change(it => it.as_of = month) }

pub fn hold_aside_by(choice: HeldBy) { @saved_dated.change(it => it.held_by = choice) }
