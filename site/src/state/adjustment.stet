// The market that dated sales are brought up to, and the sales at their adjusted prices.
import ../rules/market { Market }
import ../rules/trend { Trend }
import ./calendar
import ./inputs
import ./saved_settings

pub live is_from_sales = inputs.has_dates and saved_settings.dated.is_from_sales

pub live trend_used: Trend? = if @is_from_sales {
  Trend.of(inputs.reading.sales, saved_settings.settings, inputs.held_by)
} else {
  none
}

// This is none unless the sales have a date column.
pub live market_used: Market? = if inputs.has_dates {
  Market {
    change: @trend_used?.change else saved_settings.dated.change,
    as_of: saved_settings.dated.as_of else calendar.this_month,
  }
} else {
  none
}

pub live sales = @market_used?.adjust(inputs.reading.sales) else inputs.reading.sales
pub live limited_count = @market_used?.count_limited(inputs.reading.sales) else 0
