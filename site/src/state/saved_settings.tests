import test_tabs
import ../visits { open_ticked }

with test_tabs

test "settings that were saved before there was a box still open, with it unticked" {
  set_time_limit(120s)
  tab = open_ticked()
  tab.store(
    :local,
    "price-tree-dated-settings",
    `{"change":6.0,"as_of":"2026-05","held_by":"latest"}`,
  )
  tab.reload()
  expect not tab.is_checked("From the sales") and tab.value("Market change") == "6.0"
  expect tab.value("Price as of") == "2026-05" and tab.value("Hold sales aside") == "latest"
}
