// Ways to begin a page test, with sales that are few enough to work through by hand.
import test_tabs { BrowserTab, css, open_tab }
import ./rules/samples { export_rows }

// With leaves of two, these grow into
//   area ≤ 1,650?  yes: in Mill?     yes $110,000, no $210,000
//                  no:  age ≤ 32?    yes $710,000, no $510,000
pub const eight_rows = """
  area,age,rooms,neighborhood,price
  2000,50,5,Park,500000
  1000,10,3,Mill,100000
  2200,5,4,Mill,700000
  1100,40,4,Park,200000
  2400,60,4,Mill,520000
  1200,30,4,Mill,120000
  2600,15,5,Park,720000
  1300,20,3,Park,220000
  """

// The third and fourth sales repeat the first.
pub const elm_rows = """
  address,area,age,rooms,neighborhood,price
  1 Elm,1450,12,5,Oak,412000
  2 Elm,1450,12,5,Oak,412000
  "1 Elm",1450,12,5,Oak, 412000
  1 Elm,1450,12,5,Oak,412000
  """

// The last two have no real date.
pub const half_dated_rows = """
  Date,Sale Date,area,age,Year Built,rooms,neighborhood,price
  x,2026-12-01,1450,12,1950,5,Oak,100100
  x,12/1/26,1500,12,1950,5,Oak,300000
  x,25/03/2026,1550,12,1950,5,Oak,310000
  x,2026-02-29,1600,12,1950,5,Oak,320000
  """

pub fn paste_sales(tab: BrowserTab, text: Str) {
  tab.click("Change the sales")
  tab.click("Your sales")
  tab.press("ctrl+a")
  tab.paste("Your sales", text)
  tab.click(css("dialog .primary"))
}

pub fn make_up_town(tab: BrowserTab) {
  tab.click("Change the sales")
  tab.click("Make up a town")
}

pub fn set_smallest_leaf(tab: BrowserTab, size: Str) {
  tab.type("Smallest leaf", size)
  tab.press("enter")
}

pub fn open_eight_sales() -> BrowserTab {
  tab = open_tab("/")
  paste_sales(tab, eight_rows)
  tab.type("Held aside", "0")
  set_smallest_leaf(tab, "2")
  tab
}

pub fn set_market(tab: BrowserTab, change: Str, as_of: Str = "2027-01") {
  for (label, text) in [("Price as of", as_of), ("Market change", change)] {
    tab.type(label, text)
    tab.press("enter")
  }
}

// The tree is fully grown, and no sale is held aside.
pub fn open_export(change: Str) -> BrowserTab {
  tab = open_eight_sales()
  paste_sales(tab, export_rows)
  tab.type("Step", "1")
  set_market(tab, change)
  tab
}

// This holds aside sales 3 and 6.
pub fn open_latest(change: Str) -> BrowserTab {
  tab = open_export(change)
  tab.type("Held aside", "25")
  tab.type("Hold sales aside", "the latest")
  tab
}

// Each leaf's count and exact price, from left to right.
pub fn leaf_labels(tab: BrowserTab) -> List<Text> {
  var labels = List<Text>()
  for at in 1..=tab.count(css(".branch")) {
    leaf = css(".orchard g.moves > g:nth-of-type({at}) > .leaf")
    if tab.count(leaf) == 1 { labels.push(tab.name_of(leaf)) }
  }

  labels
}

// This skips each search.
pub fn step_forward(tab: BrowserTab, times: Int) {
  for _ in 0..times {
    tab.click(css(".next"))
    if tab.is_visible("Split now") { tab.click("Split now") }
  }
}

pub fn leaf_prices(tab: BrowserTab) -> List<Text> { tab.texts(css(".leaf text")) }

// A number in an attribute of a drawing, to the nearest whole one.
pub fn coordinate(tab: BrowserTab, target: Str, name: Str) -> Text? {
  tab.attribute(target, name)?.to_float()?.to_fixed(0)
}
