// Holding sales aside, by lot or the latest.
import test_tabs { css, open_tab }
import ../rules/samples { export_rows, half_dated_rows }
import ../visits {
  held_aside, leaf_labels, leaf_prices, open_latest, paste_sales, set_market, set_smallest_leaf,
  step_forward,
}

with test_tabs

test "holding other sales aside changes the tree, and not how many it has" {
  tab = open_tab("/")
  step_forward(tab, 1)
  tab.type("Most questions", "2")
  before = leaf_prices(tab)
  tab.click("Hold other sales aside")
  expect leaf_prices(tab) != before and tab.count(css(".dot")) == 150
}

test "the latest sales are held aside, and then there's no lot to draw again" {
  set_time_limit(120s)
  tab = open_latest("0")
  expect held_aside(tab) == ["3", "6"] and tab.is_disabled("Hold other sales aside")
  expect leaf_labels(tab) == ["2 sales at $205,000", "2 sales at $410,000"]
  expect tab.texts(css("dl .held .amount")) == ["$43,157"]

  set_market(tab, "6")
  expect leaf_labels(tab) == ["2 sales at $226,450", "2 sales at $428,300"]
  expect tab.texts(css("dl .held .amount")) == ["$29,219"]

  tab.reload()
  expect held_aside(tab) == ["3", "6"]
  tab.type("Hold sales aside", "by lot")
  expect held_aside(tab) != ["3", "6"] and tab.is_enabled("Hold other sales aside")
}

test "another way of holding sales aside regrows the tree" {
  set_time_limit(120s)
  tab = open_latest("0")
  set_smallest_leaf(tab, "1")
  tab.type("Step", "1")
  expect leaf_labels(tab).size == 2
  tab.type("Hold sales aside", "by lot")
  expect leaf_labels(tab).size == 4
}

test "a new price and date for one of the latest leave the tree as it was" {
  set_time_limit(120s)
  tab = open_latest("6")
  paste_sales(tab, export_rows.replace("2026-10-02,460000", "2027-06-01,900000"))
  tab.type("Step", "1")
  expect leaf_labels(tab) == ["2 sales at $226,450", "2 sales at $428,300"]
  expect held_aside(tab) == ["3", "6"]
  expect tab.texts(css(".sales tr:last-child td:nth-child(9)")) == ["$877,500"]
}

test "undated sales are the oldest, and in a tie the later row is newer" {
  set_time_limit(120s)
  tab = open_latest("6")
  paste_sales(tab, half_dated_rows)
  expect held_aside(tab) == ["2"]
}
