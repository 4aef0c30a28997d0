import tasks
import test_tabs { open_blank_tab, wait }
import ../rules/samples { export_rows }
import ../visits { paste_sales, set_market }

with test_tabs

test "the month is the current one where she is, until she sets it" {
  set_time_limit(120s)

  // That's an hour before February begins in Tokyo.
  _ = tasks.sleep((time.parse("2040-01-31T14:00:00Z") else panic("it's a time")) - Clock.now())
  tab = open_blank_tab()
  tab.set_time_zone("Asia/Tokyo")
  tab.visit("/")
  paste_sales(tab, export_rows)
  tab.type("Market change", "6")
  tab.press("enter")
  expect tab.value("Price as of") == "2040-01"
  wait(62m)
  expect tab.value("Price as of") == "2040-02"

  set_market(tab, "6", as_of: "2026-05")
  wait(2m)
  tab.reload()
  expect tab.value("Price as of") == "2026-05"
}
