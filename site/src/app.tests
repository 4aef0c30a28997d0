import random
import test_tabs { css, open_tab, wait }
import ./rules/pasted
import ./visits { open_eight_sales, paste_sales, step_forward }

with test_tabs

test "the tree grows a leaf at a time, and every sale stays in it" {
  tab = open_tab("/")
  expect tab.count(css(".leaf")) == 1 and tab.is_disabled("Step back")
  step_forward(tab, 2)
  expect tab.count(css(".leaf")) == 3 and tab.count(css(".fork")) == 2
  expect tab.count(css(".dot")) == 150
  tab.click("Step back")
  expect tab.count(css(".leaf")) == 2
}

// Nearly every area differs, and so do a thousand neighborhoods, which is the most work to search.
fn largest_paste() -> Text {
  var rng = random.new(1), text = ""
  for _ in 0..pasted.most_sales {
    (area, ward) = (rng.between(400, 9_000), rng.below(1_000))
    price = area * 100_000 + ward * 50_000 + rng.below(40_000_000)
    text.add("{area},{rng.below(150)},{rng.below(12)},Ward {ward},{price}\n")
  }

  text
}

test "the most sales that can be pasted grow the deepest tree" {
  set_time_limit(180s)
  tab = open_tab("/")
  tab.type("Most questions", "7")
  paste_sales(tab, largest_paste())
  expect tab.is_visible("7,500 used for growing")
  tab.click("Grow a split")
  wait(4s)
  expect tab.count(css(".leaf")) == 2
  tab.type("Step", "127")
  expect tab.count(css(".leaf")) == 128
  tab.click("All the sales")
  expect tab.has_text(css(".bench"), "1–10 of 10,000")
}

test "every panel fits a phone" {
  set_time_limit(120s)
  tab = open_tab("/")
  tab.resize(360, 740)
  tab.type("Step", "25")
  expect not tab.overflows_horizontally(css("html"))
  tab.click("All the sales")
  expect not tab.overflows_horizontally(css("html"))
  tab.click("Trace sale 1")
  wait(5s)
  expect tab.count(css(".comparables")) == 1 and not tab.overflows_horizontally(css("html"))
}

test "no session of random clicks and typing makes the page panic" {
  set_time_limit(180s)
  tab = open_eight_sales()
  tab.set_frame_rate(4)
  tab.run_random_steps(120)
}
