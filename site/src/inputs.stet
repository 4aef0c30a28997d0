// The sales and the settings, which this browser remembers, and the study that follows from them.
import json { Json }
import locale
import storage
import time { YearMonth }
import ./rules/made_up
import ./rules/market { Change, Market }
import ./rules/pasted { Reading }
import ./rules/score
import ./rules/study { HeldBy, Settings, Study }
import ./rules/tree { Limits }
import ./rules/trend { Trend }

// The analyst's own sales stay saved behind a made-up town, so that she can go back to them.
pub type Source = town(seed: Int) | paste(text: Text) | town_over_paste(seed: Int, text: Text)
Source is Json

// This town was chosen because its tree shows plainly why pruning helps.
const first_town = 18

const usual_settings = Settings {
  limits: Limits { min_leaf: 4, max_depth: 6 },
  held_percent: 25,
  draw: 1,
}

// These count only for a paste with a date column. `as_of` is none until she sets it. `change` is
// the one that she typed, which is kept while the one from the sales is in use.
data DatedSettings {
  change: Change = 0.0,
  as_of: YearMonth? = none,
  held_by: HeldBy = :lot,
  is_from_sales: Bool = false,
}

DatedSettings is Json

const sales_key = "price-tree-sales"

live saved_source = storage.slot(sales_key, Source.town(first_town))
live saved_settings = storage.slot("price-tree-settings", usual_settings)
live dated_settings = storage.slot("price-tree-dated-settings", DatedSettings {})

var this_month = month_now()

fn month_now() -> YearMonth {
  now = Clock.now()
  (locale.local_date(now) else time.date(now)).year_month()
}

task follow_calendar {
  run while @has_dates

  loop {
    @this_month = month_now()
    await sleep(1m)
  }
}

// What's showing. A town is the same town whether or not there are sales behind it.
pub live source: Source = match @saved_source.value {
  :town(seed) | :town_over_paste(seed, _) => :town(seed)
  :paste(text) => :paste(text)
}

pub live settings = @saved_settings.value

live reading = match @source {
  :town(seed) | :town_over_paste(seed, _) => Reading { sales: made_up.sales(seed) }
  // Only text with some sales is saved, but an older version of the page may have been less strict.
  :paste(text) => pasted.read(text) catch _ { Reading {} }
}

pub live has_dates = @reading.has_dates
pub live has_addresses = @reading.sales.any(sold => not sold.address.is_empty())
pub live has_details = @has_dates or @has_addresses

pub live held_by = if @has_dates { @dated_settings.value.held_by } else { HeldBy.lot }

pub live is_change_from_sales = @has_dates and @dated_settings.value.is_from_sales

pub live trend_used: Trend? = if @is_change_from_sales {
  Trend.of(@reading.sales, @settings, @held_by)
} else {
  none
}

// This is none unless the sales have a date column.
pub live market_used: Market? = if @has_dates {
  Market {
    change: @trend_used?.change else @dated_settings.value.change,
    as_of: @dated_settings.value.as_of else @this_month,
  }
} else {
  none
}

pub live sales = @market_used?.adjust(@reading.sales) else @reading.sales
pub live limited_count = @market_used?.count_limited(@reading.sales) else 0

pub live last_paste: Text? = match @saved_source.value {
  :town(_) => none
  :paste(text) | :town_over_paste(_, text) => text
}

// A saved text that can't be read may have sales in it too.
pub live has_saved_sales = @last_paste is not none or @saved_source.is_unreadable

// This is none if there are too few sales for even one leaf.
pub live current = Study.of(@sales, @settings, held_by: @held_by)

pub live scores = if @current is some(current) { score.scores(current) } else { [] }
pub live best_step = score.best_step(@scores)

pub fn use_pasted(text: Str) { @saved_source.set(:paste(text)) }

pub fn make_up_town() {
  seed = Random.below(1_000_000_000)
  @saved_source.set(
    if @last_paste is some(text) { :town_over_paste(seed, text) } else { :town(seed) }
  )
}

// Before a slot saves over a text from another build of the page, it copies that to a longer key.
pub fn keys_of_copies() -> List<Text> {
  Storage.keys(:local).filter(key => key.starts_with("{sales_key}."))
}

pub fn forget_sales() {
  town = Source.town(if @source is :town(seed) { seed } else { first_town })
  @saved_source.set(town)

  // The old text is still there if storage is full, or if it couldn't be read and so the slot saw
  // no change.
  if @saved_source.has_failed or @saved_source.is_unreadable {
    _ = Storage.set(:local, sales_key, none)
    @saved_source.set(town)
  }

  for key in keys_of_copies() { _ = Storage.set(:local, key, none) }
}

pub fn set_limits(limits: Limits) { @saved_settings.set(Settings { ..@settings, limits }) }

pub fn hold_aside(held_percent: study.Percent) {
  @saved_settings.set(Settings { ..@settings, held_percent })
}

pub fn draw_again() {
  @saved_settings.set(Settings { ..@settings, draw: Random.below(1_000_000_000) })
}

pub fn set_market_change(change: Change) { @dated_settings.change(it => it.change = change) }

pub fn take_change_from_sales(is_ticked: Bool) {
  @dated_settings.change(it => it.is_from_sales = is_ticked)
}

pub fn price_as_of(month: YearMonth) { @dated_settings.change(it => it.as_of = month) }

pub fn hold_aside_by(choice: HeldBy) { @dated_settings.change(it => it.held_by = choice) }
