// Ways to begin a page test, with sales that are few enough to work through by hand.
import test_tabs { BrowserTab, css, open_tab }
import ./rules/samples { eight_rows, export_rows }

pub fn paste_sales(tab: BrowserTab, text: Str) {
  tab.click("Change the sales")
  tab.click("Your sales")
  tab.press("ctrl+a")
  tab.paste("Your sales", text)
  tab.click(css("dialog .primary"))
}

pub fn make_up_town(tab: BrowserTab) {
  tab.click("Change the sales")
  tab.click("Make up a town")
}

pub fn set_smallest_leaf(tab: BrowserTab, size: Str) {
  tab.type("Smallest leaf", size)
  tab.press("enter")
}

pub fn open_eight_sales() -> BrowserTab {
  tab = open_tab("/")
  paste_sales(tab, eight_rows)
  tab.type("Held aside", "0")
  set_smallest_leaf(tab, "2")
  tab
}

pub fn set_market(tab: BrowserTab, change: Str, as_of: Str = "2027-01") {
  for (label, text) in [("Price as of", as_of), ("Market change", change)] {
    tab.type(label, text)
    tab.press("enter")
  }
}

// The tree is fully grown, and no sale is held aside.
pub fn open_export(change: Str) -> BrowserTab {
  tab = open_eight_sales()
  paste_sales(tab, export_rows)
  tab.type("Step", "1")
  set_market(tab, change)
  tab
}

// This holds aside sales 3 and 6.
pub fn open_latest(change: Str) -> BrowserTab {
  tab = open_export(change)
  tab.type("Held aside", "25")
  tab.type("Hold sales aside", "the latest")
  tab
}

// Each leaf's count and exact price, from left to right.
pub fn leaf_labels(tab: BrowserTab) -> List<Text> {
  var labels = List<Text>()
  for at in 1..=tab.count(css(".branch")) {
    leaf = css(".orchard g.moves > g:nth-of-type({at}) > .leaf")
    if tab.count(leaf) == 1 { labels.push(tab.name_of(leaf)) }
  }

  labels
}

// This skips each search.
pub fn step_forward(tab: BrowserTab, times: Int) {
  for _ in 0..times {
    tab.click(css(".next"))
    if tab.is_visible("Split now") { tab.click("Split now") }
  }
}

pub fn leaf_prices(tab: BrowserTab) -> List<Text> { tab.texts(css(".leaf text")) }

// A number in an attribute of a drawing, to the nearest whole one.
pub fn coordinate(tab: BrowserTab, target: Str, name: Str) -> Text? {
  tab.attribute(target, name)?.to_float()?.to_fixed(0)
}
