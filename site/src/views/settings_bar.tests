import tasks
import test_tabs { BrowserTab, css, open_blank_tab, open_tab, wait }
import time
import ../rules/samples { export_rows }
import ../visits {
  eight_rows, leaf_labels, make_up_town, open_eight_sales, open_export, open_latest,
  half_dated_rows, paste_sales, set_market,
}

with test_tabs

test "with no market change, an export grows its tree from the sold prices" {
  tab = open_eight_sales()
  paste_sales(tab, export_rows)
  tab.type("Step", "1")
  expect tab.value("Market change").to_float() == 0.0
  expect tab.is_visible("Is it 1,550 sq ft or less?")
  expect leaf_labels(tab) == ["3 sales at $216,667", "3 sales at $426,667"]
}

test "a market change moves the leaves, the charts and the error, and is remembered" {
  set_time_limit(120s)
  tab = open_export("6")
  for _ in 0..2 {
    expect leaf_labels(tab) == ["3 sales at $231,367", "3 sales at $441,167"]
    expect tab.has_text(css(".legend"), "$224k") and tab.has_text(css(".legend"), "$467k")
    expect tab.texts(css(".winner small")) == ["Yes: 3 at $231k", "No: 3 at $441k"]
    expect tab.texts(css("dl .growing .amount")) == ["$14,067"]
    expect tab.value("Market change").to_float() == 6.0 and tab.value("Price as of") == "2027-01"
    tab.reload()
    tab.type("Step", "1")
  }
}

test "the page says how many sales were limited" {
  set_time_limit(120s)
  tab = open_export("6")
  expect tab.texts(css(".limited")).join("") == ""
  limits = "limited to half or double the sold price, or to the highest price allowed."
  set_market(tab, "-30")
  expect tab.texts(css(".limited")) == ["1 sale was {limits}"]
  set_market(tab, "30", as_of: "2029-01")
  expect tab.texts(css(".limited")) == ["2 sales were {limits}"]
}

test "saying that sales were limited doesn't move the buttons" {
  set_time_limit(120s)
  tab = open_export("0")
  for width in [360, 993, 1_280] {
    tab.resize(width, 900)
    set_market(tab, "0", as_of: "2029-01")
    before = tab.bounding_box(css(".next")).y
    set_market(tab, "30", as_of: "2029-01")
    expect tab.has_text(css(".limited"), "2 sales") and tab.bounding_box(css(".next")).y == before
  }
}

test "a market change or a month that makes no sense isn't taken" {
  set_time_limit(120s)
  tab = open_export("6")
  set_market(tab, each("31", "-30.1", "6.25", ""), as_of: "")
  expect leaf_labels(tab) == ["3 sales at $231,367", "3 sales at $441,167"]
  tab.click(css("h1"))
  for _ in 0..2 {
    expect tab.value("Market change").to_float() == 6.0 and tab.value("Price as of") == "2027-01"
    tab.reload()
  }
}

test "a month can be typed a key at a time, and one that's left half erased comes back" {
  set_time_limit(120s)
  tab = open_export("6")
  tab.focus("Price as of")
  for key in ["0", "6", "tab", "2", "0", "2", "9"] { tab.press(key) }
  expect tab.value("Price as of") == "2029-06"
  tab.press("backspace")
  tab.click(css("h1"))
  expect tab.value("Price as of") == "2029-06"
}

test "the month is the current one where she is, until she sets it" {
  set_time_limit(120s)

  // That's an hour before February begins in Tokyo.
  _ = tasks.sleep((time.parse("2040-01-31T14:00:00Z") else panic("it's a time")) - Clock.now())
  tab = open_blank_tab()
  tab.set_time_zone("Asia/Tokyo")
  tab.visit("/")
  paste_sales(tab, export_rows)
  tab.type("Market change", "6")
  tab.press("enter")
  expect tab.value("Price as of") == "2040-01"
  wait(62m)
  expect tab.value("Price as of") == "2040-02"

  set_market(tab, "6", as_of: "2026-05")
  wait(2m)
  tab.reload()
  expect tab.value("Price as of") == "2026-05"
}

test "a market change regrows a tree that had started, here and in another tab" {
  set_time_limit(120s)
  tab = open_export("0")
  other_tab = open_tab("/")
  for each_tab in [tab, other_tab] { each_tab.type("Step", "2") }
  set_market(tab, "6")
  expect leaf_labels(tab).size == 2 and leaf_labels(other_tab) == leaf_labels(tab)
}

test "another way of holding sales aside regrows the tree" {
  set_time_limit(120s)
  tab = open_latest("0")
  visits.set_smallest_leaf(tab, "1")
  tab.type("Step", "1")
  expect leaf_labels(tab).size == 2
  tab.type("Hold sales aside", "by lot")
  expect leaf_labels(tab).size == 4
}

test "a market change doesn't clear a listing that's being filled in" {
  set_time_limit(120s)
  tab = open_export("0")
  tab.click("Price a listing")
  tab.type("Floor area (sq ft)", "1234")
  set_market(tab, "-30", as_of: "2028-01")
  expect tab.value("Floor area (sq ft)") == "1234"
}

test "sales with no date column aren't offered the settings for dates" {
  set_time_limit(120s)
  tab = open_export("6")
  expect tab.is_visible("Market change") and tab.is_visible("Price as of")
  if each(true, false) { make_up_town(tab) } else { paste_sales(tab, eight_rows) }
  expect not tab.is_visible("Market change") and not tab.is_visible("Price as of")
}

fn held_aside(tab: BrowserTab) -> List<Text> {
  tab.click("All the sales")
  tab.texts(css(".sales tr:has(.held) td:first-child"))
}

test "the latest sales are held aside, and then there's no lot to draw again" {
  set_time_limit(120s)
  tab = open_latest("0")
  expect held_aside(tab) == ["3", "6"] and tab.is_disabled("Hold other sales aside")
  expect leaf_labels(tab) == ["2 sales at $205,000", "2 sales at $410,000"]
  expect tab.texts(css("dl .held .amount")) == ["$43,157"]

  set_market(tab, "6")
  expect leaf_labels(tab) == ["2 sales at $226,450", "2 sales at $428,300"]
  expect tab.texts(css("dl .held .amount")) == ["$29,219"]

  tab.reload()
  expect held_aside(tab) == ["3", "6"]
  tab.type("Hold sales aside", "by lot")
  expect held_aside(tab) != ["3", "6"] and tab.is_enabled("Hold other sales aside")
}

test "a new price and date for one of the latest leave the tree as it was" {
  set_time_limit(120s)
  tab = open_latest("6")
  paste_sales(tab, export_rows.replace("2026-10-02,460000", "2027-06-01,900000"))
  tab.type("Step", "1")
  expect leaf_labels(tab) == ["2 sales at $226,450", "2 sales at $428,300"]
  expect held_aside(tab) == ["3", "6"]
  expect tab.texts(css(".sales tr:last-child td:nth-child(9)")) == ["$877,500"]
}

test "undated sales are the oldest, and in a tie the later row is newer" {
  set_time_limit(120s)
  tab = open_latest("6")
  paste_sales(tab, half_dated_rows)
  expect held_aside(tab) == ["2"]
}

test "the settings for dates leave a town's tree as it was, and come back with the paste" {
  set_time_limit(120s)
  tab = open_latest("6")
  make_up_town(tab)
  expect not tab.is_visible("Hold sales aside") and tab.is_enabled("Hold other sales aside")

  // This is the first town, whose figures are from before sales had dates.
  saved = tab.stored(:local, "price-tree-sales") else panic("the town is saved")
  seed = saved.cut('[').1?.cut(',').0 else panic("a town has a seed")
  tab.store(:local, "price-tree-sales", saved.replace(seed, "18"))
  visits.set_smallest_leaf(tab, "4")
  expect tab.is_visible("Lowest held aside: $103,744 with 12 leaves")
  expect tab.count(css(".judgment b")) == 2

  visits.set_smallest_leaf(tab, "2")
  tab.click("Hold other sales aside")
  tab.click("Change the sales")
  tab.click("Use 6 sales")
  tab.type("Step", "1")
  expect tab.value("Market change").to_float() == 6.0 and tab.value("Hold sales aside") == "latest"
  expect leaf_labels(tab) == ["2 sales at $226,450", "2 sales at $428,300"]
}
