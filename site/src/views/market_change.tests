// "Market change" and "Price as of", in the bar of settings for dated sales.
import test_tabs { css, open_tab }
import ../rules/samples { export_rows }
import ../visits { leaf_labels, open_export, open_rising, open_sales, set_market }

with test_tabs

test "with no market change, an export grows its tree from the sold prices" {
  tab = open_sales(export_rows)
  tab.type("Step", "1")
  expect tab.value("Market change").to_float() == 0.0
  expect tab.is_visible("Is it 1,550 sq ft or less?")
  expect leaf_labels(tab) == ["3 sales at $216,667", "3 sales at $426,667"]
}

test "a market change moves the leaves, the charts and the error, and is remembered" {
  set_time_limit(120s)
  tab = open_export("6")
  for _ in 0..2 {
    expect leaf_labels(tab) == ["3 sales at $231,367", "3 sales at $441,167"]
    expect tab.has_text(css(".legend"), "$224k") and tab.has_text(css(".legend"), "$467k")
    expect tab.texts(css(".winner small")) == ["Yes: 3 at $231k", "No: 3 at $441k"]
    expect tab.texts(css("dl .growing .amount")) == ["$14,067"]
    expect tab.value("Market change").to_float() == 6.0 and tab.value("Price as of") == "2027-01"
    tab.reload()
    tab.type("Step", "1")
  }
}

test "the page says how many sales were limited" {
  set_time_limit(120s)
  tab = open_export("6")
  expect tab.texts(css(".limited")).join("") == ""
  limits = "limited to half or double the sold price, or to the highest price allowed."
  set_market(tab, "-30")
  expect tab.texts(css(".limited")) == ["1 sale was {limits}"]
  set_market(tab, "30", as_of: "2029-01")
  expect tab.texts(css(".limited")) == ["2 sales were {limits}"]
}

test "a year of 28 is the year 28, which limits every dated sale" {
  set_time_limit(120s)
  tab = open_rising()
  set_market(tab, "6", as_of: "0028-06")
  expect tab.has_text(css(".limited"), "5 sales were limited")
  expect leaf_labels(tab) == ["3 sales at $112,333", "3 sales at $391,000"]
}

test "saying that sales were limited doesn't move the buttons" {
  set_time_limit(120s)
  tab = open_export("0")
  for width in [360, 993, 1_280] {
    tab.resize(width, 900)
    set_market(tab, "0", as_of: "2029-01")
    before = tab.bounding_box(css(".next")).y
    set_market(tab, "30", as_of: "2029-01")
    expect tab.has_text(css(".limited"), "2 sales") and tab.bounding_box(css(".next")).y == before
  }
}

test "a market change or a month that makes no sense isn't taken" {
  set_time_limit(120s)
  tab = open_export("6")
  set_market(tab, each("31", "-30.1", "6.25", ""), as_of: "")
  expect leaf_labels(tab) == ["3 sales at $231,367", "3 sales at $441,167"]
  tab.click(css("h1"))
  for _ in 0..2 {
    expect tab.value("Market change").to_float() == 6.0 and tab.value("Price as of") == "2027-01"
    tab.reload()
  }
}

test "a month can be typed a key at a time, and one that's left half erased comes back" {
  set_time_limit(120s)
  tab = open_export("6")
  tab.focus("Price as of")
  for key in ["0", "6", "tab", "2", "0", "2", "9"] { tab.press(key) }
  expect tab.value("Price as of") == "2029-06"
  tab.press("backspace")
  tab.click(css("h1"))
  expect tab.value("Price as of") == "2029-06"
}

test "a market change regrows a tree that had started, here and in another tab" {
  set_time_limit(120s)
  tab = open_export("0")
  other_tab = open_tab("/")
  for each_tab in [tab, other_tab] { each_tab.type("Step", "2") }
  set_market(tab, "6")
  expect leaf_labels(tab).size == 2 and leaf_labels(other_tab) == leaf_labels(tab)
}

test "a market change doesn't clear a listing that's being filled in" {
  set_time_limit(120s)
  tab = open_export("0")
  tab.click("Price a listing")
  tab.type("Floor area (sq ft)", "1234")
  set_market(tab, "-30", as_of: "2028-01")
  expect tab.value("Floor area (sq ft)") == "1234"
}
