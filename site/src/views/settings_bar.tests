import test_tabs { css }
import ../rules/samples { eight_rows }
import ../visits {
  leaf_labels, leaf_prices, make_up_town, open_eight_sales, open_export, open_latest, paste_sales,
  rewrite_saved, saved_text, set_smallest_leaf, step_forward,
}

with test_tabs

test "a smallest leaf that makes no sense is turned down, and one that's too large is explained" {
  tab = open_eight_sales()
  set_smallest_leaf(tab, each("0", "-3", "2.5", ""))
  step_forward(tab, 3)
  expect leaf_prices(tab).size == 4

  set_smallest_leaf(tab, "9")
  expect tab.has_text(css(".empty"), "The smallest leaf needs 9 sales that aren't held aside.")
  set_smallest_leaf(tab, "8")
  expect leaf_prices(tab) == ["$385k"] and tab.is_disabled(css(".next"))
}

test "sales with no date column aren't offered the settings for dates" {
  set_time_limit(120s)
  tab = open_export("6")
  expect tab.is_visible("Market change") and tab.is_visible("Price as of")
  if each(true, false) { make_up_town(tab) } else { paste_sales(tab, eight_rows) }
  expect not tab.is_visible("Market change") and not tab.is_visible("Price as of")
}

test "the settings for dates leave a town's tree as it was, and come back with the paste" {
  set_time_limit(120s)
  tab = open_latest("6")
  make_up_town(tab)
  expect not tab.is_visible("Hold sales aside") and tab.is_enabled("Hold other sales aside")

  // This is the first town, whose figures are from before sales had dates.
  saved = saved_text(tab)
  seed = saved.cut('[').1?.cut(',').0 else panic("a town has a seed")
  rewrite_saved(tab, seed, "18")
  set_smallest_leaf(tab, "4")
  expect tab.is_visible("Lowest held aside: $103,744 with 12 leaves")
  expect tab.count(css(".judgment b")) == 2

  set_smallest_leaf(tab, "2")
  tab.click("Hold other sales aside")
  tab.click("Change the sales")
  tab.click("Use 6 sales")
  tab.type("Step", "1")
  expect tab.value("Market change").to_float() == 6.0 and tab.value("Hold sales aside") == "latest"
  expect leaf_labels(tab) == ["2 sales at $226,450", "2 sales at $428,300"]
}
