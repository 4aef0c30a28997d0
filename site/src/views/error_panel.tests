import test_tabs { BrowserTab, css, open_tab, role, wait }
import ../visits { leaf_prices, open_eight_sales, open_latest, set_market, step_forward }

with test_tabs

// The heights of a line's points, where the top of the picture is 0.
fn heights(tab: BrowserTab, selector: Str) -> List<Text> {
  points = tab.attribute(css(selector), "points") else panic("a line has points")
  points.words().list().map(point => Text(point.cut(',').1 else ""))
}

test "the error on the sales used for growing is shown and plotted" {
  tab = open_eight_sales()
  expect tab.texts(css("dl .held > *")) == ["0 held aside", "Hold some aside to check the tree."]
  expect tab.texts(css("dl .growing > *")) == ["8 used for growing", "$238,694", "before any split"]
  step_forward(tab, 1)
  expect tab.texts(css("dl .growing dd")) == ["$79,687", "down $159,007"]

  tab.type("Step", "4")
  expect tab.texts(css(".errors h2")) == ["Typical pricing error with 3 leaves"]
  expect tab.texts(css("dl .growing dd")) == ["$36,742", "up $26,742"]

  // The axis runs from $0 at 180 to $250,000 at 20.
  expect heights(tab, "g.growing .so-far") == ["27.2", "129.0", "156.5", "173.6", "156.5"]
  expect tab.texts(css(".errors .tick")) == ["$0", "$50k", "$100k", "$150k", "$200k", "$250k"]
  expect tab.attribute(css(".errors .tick", text: "$0"), "y") == "183.5"
  expect tab.count(css("g.held")) == 0 and tab.count(css(".lowest-button")) == 0
}

test "the error on the sales held aside is shown and plotted" {
  tab = open_eight_sales()
  tab.type("Held aside", "25")

  // The first draw holds aside the sales at $520,000 and $220,000. The rest average $390,000.
  expect tab.texts(css("dl .held > *")) == ["2 held aside", "$151,327", "before any split"]

  // The split prices them at $640,000 and $140,000.
  step_forward(tab, 1)
  expect tab.texts(css("dl .held dd")) == ["$101,980", "down $49,347"]
  expect tab.texts(css("dl .growing .amount")) == ["$76,594"]

  // The axis runs from $50,000 at 180 to $300,000 at 20.
  expect heights(tab, "g.held .ahead") == ["115.2", "146.7", "115.2"]
  expect tab.is_visible("Lowest held aside: $101,980 with 2 leaves")
}

test "the first town's best tree is a pruned one, and a click goes to it" {
  tab = open_tab("/")
  tab.click("Lowest held aside: $103,744 with 12 leaves")
  expect leaf_prices(tab).size == 12 and tab.texts(css("dl .held .amount")) == ["$103,744"]
  expect tab.has_text(css(".caption"), "Cut ")
  expect tab.attribute(css(".lowest"), "cy") == tab.attribute(css(".held .now"), "cy")
}

test "a click on the chart goes to the nearest step" {
  set_time_limit(120s)
  tab = open_eight_sales()

  // The seven steps run from 44 to 352, so the fifth is at 249.
  tab.point_at(role(:img, "The error at each step"), 240.0, 100.0)
  tab.pointer_down()
  tab.pointer_up()
  expect tab.value("Step") == "4"
}

fn judgment(tab: BrowserTab) -> List<Text> { tab.texts(css(".judgment span")) }

test "each step has a lean and a median miss, so long as some sales are held aside" {
  tab = open_eight_sales()
  expect judgment(tab).is_empty()

  // The sales at $520,000 and $220,000 both get $390,000, and then $640,000 and $140,000.
  tab.type("Held aside", "25")
  expect judgment(tab) == ["lean 5.4% high", "median miss 51.1%"]
  step_forward(tab, 1)
  expect judgment(tab) == ["lean 5.4% high", "median miss 29.7%"]
}

test "the latest sales show that old prices lean low, and a market change mends some of that" {
  set_time_limit(120s)
  tab = open_latest("0")
  expect judgment(tab) == ["lean 12.1% low", "median miss 12.7%"]
  set_market(tab, "6")
  expect judgment(tab) == ["lean 7.5% low", "median miss 7.2%"]

  tab.click("Price a listing")
  tab.click("Drop it in")
  wait(1s)
  expect tab.has_text(css(".basis"), "misses by $29,219. Its median miss is 7.2%.")
  tab.type("Held aside", "0")
  expect judgment(tab).is_empty() and not tab.has_text(css(".basis"), "median miss")
}

test "on a phone, the held-aside error stays in view with the button that steps" {
  set_time_limit(120s)
  (across, down) = each((360, 640), (740, 360))
  tab = open_eight_sales()
  tab.type("Held aside", "25")
  tab.resize(across, down)
  expect tab.texts(css(".held-error")) == ["Held-aside error $151,327"]
  step_forward(tab, 1)
  expect tab.texts(css(".held-error")) == ["Held-aside error $101,980, down $49,347"]

  for scrolled_to in [".legend", ".neighborhood h3", ".lowest-button"] {
    tab.hover(css(scrolled_to))
    for box in tab.bounding_boxes(css(".next, .held-error")) {
      expect box.height > 0.0 and box.y >= 0.0 and box.y + box.height <= F64(down)
    }
  }

  tab.resize(1_280, 800)
  expect not tab.is_visible(css(".held-error"))
}
