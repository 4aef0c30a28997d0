// The sales that are showing, as they were pasted or made up, and what goes by their columns.
import ../rules/made_up
import ../rules/pasted { Reading }
import ../rules/study { HeldBy }
import ./saved_sales
import ./saved_settings

pub live reading = match saved_sales.source {
  :town(seed) => Reading { sales: made_up.sales(seed) }
  // Only text with some sales is saved, but an older version of the page may have been less strict.
  :paste(text) => pasted.read(text) catch _ { Reading {} }
}

pub live has_dates = @reading.has_dates
pub live has_addresses = @reading.sales.any(sold => not sold.address.is_empty())
pub live has_details = @has_dates or @has_addresses

pub live held_by = if @has_dates { saved_settings.dated.held_by } else { HeldBy.lot }
