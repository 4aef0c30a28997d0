// The current month, where the analyst is.
import locale
import time { YearMonth }
import ./inputs

pub var this_month = month_now()

fn month_now() -> YearMonth {
  now = Clock.now()
  (locale.local_date(now) else time.date(now)).year_month()
}

task follow_calendar {
  run while inputs.has_dates

  loop {
    @this_month = month_now()
    await sleep(1m)
  }
}
