import test_tabs { BrowserTab, css, open_tab, role, wait }
import ./rules/samples { rising_rows }
import ./visits { leaf_prices, open_eight_sales, paste_sales, set_smallest_leaf, step_forward }

with test_tabs

fn title(tab: BrowserTab) -> Text { tab.texts(css(".caption strong")).join("") }

fn thresholds(tab: BrowserTab) -> List<Text> { tab.texts(css(".readout b")) }

test "the threshold slides along each feature in turn, and then the best split divides the sales" {
  tab = open_eight_sales()
  tab.click("Grow a split")
  wait(200ms)
  expect title(tab) == "Searching" and thresholds(tab) == ["≤ 1,150 sq ft"]
  expect tab.attribute(css(".area .curve"), "points")?.words().count() == 2

  wait(650ms)
  expect thresholds(tab) == ["≤ 1,650 sq ft", "≤ 7 years"] and tab.count(css(".winner")) == 0

  wait(2_400ms)
  expect tab.count(css(".area.winner")) == 1 and leaf_prices(tab) == ["$385k"]
  wait(500ms)
  expect title(tab) == "Split 1 of 3" and leaf_prices(tab) == ["$160k", "$610k"]
}

test "a search is of the leaf that will be split, and a second press ends it with one split" {
  tab = open_eight_sales()
  step_forward(tab, 1)
  tab.click("Grow a split")
  expect tab.texts(css(".searched text")) == ["$610k"]
    and tab.texts(css(".group .badge")) == ["> 1,650 sq ft"]
  tab.click("Split now")
  wait(10s)
  expect title(tab) == "Split 2 of 3"
}

test "a search that's interrupted never splits anything later" {
  set_time_limit(180s)
  tab = open_eight_sales()
  tab.set_frame_rate(4)
  step_forward(tab, 1)
  tab.click("Grow a split")
  wait(1s)
  expected = match each(0..5) {
    0 => {
      tab.click("Step back")
      "Split 1 of 3"
    }
    1 => {
      tab.type("Step", "0")
      "One leaf"
    }
    2 => {
      tab.press_in(role(:button, "4 sales at $160,000"), "enter")
      "Split 1 of 3"
    }
    3 => {
      set_smallest_leaf(tab, "8")
      "One leaf"
    }
    else => {
      paste_sales(tab, "900,1,3,Mill,5000\n950,2,4,Park,7000\n".repeat(2))
      "One leaf"
    }
  }

  wait(10s)
  expect title(tab) == expected
}

test "Play stops at the full tree, at its best pruning and at the end, and then starts again" {
  tab = open_tab("/")
  tab.set_frame_rate(4)
  tab.type("Step", "22")
  for leaves in [26, 12, 1] {
    tab.click("Play")
    wait(20s)
    expect leaf_prices(tab).size == leaves
  }

  tab.click("Play")
  wait(4_500ms)
  tab.click("Pause")
  wait(20s)
  expect title(tab) == "Split 1 of 25"
}

test "Play takes over a search that's under way, and makes its split once" {
  tab = open_eight_sales()
  tab.click("Grow a split")
  wait(3s)
  tab.click("Play")
  wait(1s)
  expect title(tab) == "Split 1 of 3" and tab.is_visible("Pause")
}

test "the keys step and play, but not while a field is being typed in" {
  tab = open_eight_sales()
  tab.press_in("Smallest leaf", "n")
  expect title(tab) == "One leaf"

  tab.focus("Play")
  for key in ["n", "n", "n", "n", "b"] { tab.press(key) }
  expect title(tab) == "Split 1 of 3"
  tab.press("p")
  wait(10s)
  expect title(tab) == "Fully grown"
}

test "correcting a setting that allowed no tree, or no split, brings back the grown tree" {
  set_time_limit(120s)
  mistake = each("33", "4")
  tab = open_eight_sales()
  paste_sales(tab, rising_rows)
  set_smallest_leaf(tab, "3")
  visits.set_market(tab, "2")
  tab.click("From the sales")
  tab.type("Step", "1")
  tab.click("All the sales")
  tab.click("Trace sale 1")
  for size in [mistake, "3"] { set_smallest_leaf(tab, size) }
  wait(2s)
  expect leaf_prices(tab).size == 2 and tab.texts(css(".summary strong")) == ["$246,085"]

  tab.click("Step back")
  for size in [mistake, "3"] { set_smallest_leaf(tab, size) }
  expect visits.leaf_labels(tab) == ["6 sales at $426,917"]
}
