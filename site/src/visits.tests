// The steps and readings that several files of page tests share.
import test_tabs { BrowserTab, css, open_tab }
import ./rules/samples { eight_rows, export_rows, rising_rows }

// No sale is held aside.
pub fn open_sales(text: Str, smallest_leaf: Str = "2") -> BrowserTab {
  tab = open_tab("/")
  paste_sales(tab, text)
  hold_none_aside(tab, smallest_leaf: smallest_leaf)
  tab
}

pub fn open_eight_sales() -> BrowserTab { open_sales(eight_rows) }

// The tree is fully grown, and no sale is held aside.
pub fn open_dated(text: Str, change: Str, smallest_leaf: Str = "2") -> BrowserTab {
  tab = open_sales(text, smallest_leaf: smallest_leaf)
  tab.type("Step", "1")
  set_market(tab, change)
  tab
}

pub fn open_export(change: Str) -> BrowserTab { open_dated(export_rows, change) }

// This holds aside sales 3 and 6.
pub fn open_latest(change: Str) -> BrowserTab {
  tab = open_export(change)
  tab.type("Held aside", "25")
  tab.type("Hold sales aside", "the latest")
  tab
}

pub fn open_rising() -> BrowserTab { open_dated(rising_rows, "2", smallest_leaf: "3") }

// The leaves that `open_rising` shows.
pub const rising_leaves: List<Text> = ["3 sales at $231,360", "3 sales at $590,047"]

pub fn open_ticked() -> BrowserTab {
  tab = open_rising()
  tab.click("From the sales")
  tab
}

pub fn paste_sales(tab: BrowserTab, text: Str) {
  tab.click("Change the sales")
  tab.click("Your sales")
  tab.press("ctrl+a")
  tab.paste("Your sales", text)
  tab.click(css("dialog .primary"))
}

pub fn make_up_town(tab: BrowserTab) {
  tab.click("Change the sales")
  tab.click("Make up a town")
}

pub fn set_smallest_leaf(tab: BrowserTab, size: Str) {
  tab.type("Smallest leaf", size)
  tab.press("enter")
}

pub fn hold_none_aside(tab: BrowserTab, smallest_leaf: Str = "2") {
  tab.type("Held aside", "0")
  set_smallest_leaf(tab, smallest_leaf)
}

pub fn set_market(tab: BrowserTab, change: Str, as_of: Str = "2027-01") {
  for (label, text) in [("Price as of", as_of), ("Market change", change)] {
    tab.type(label, text)
    tab.press("enter")
  }
}

// This skips each search.
pub fn step_forward(tab: BrowserTab, times: Int) {
  for _ in 0..times {
    tab.click(css(".next"))
    if tab.is_visible("Split now") { tab.click("Split now") }
  }
}

pub fn fill_in_listing(tab: BrowserTab, area: Str, age: Str, rooms: Str, neighborhood: Str) {
  tab.click("Price a listing")
  tab.type("Floor area (sq ft)", area)
  tab.type("Age (years)", age)
  tab.type("Rooms", rooms)
  tab.type("Neighborhood", neighborhood)
}

pub fn drop_listing(tab: BrowserTab, area: Str, age: Str, neighborhood: Str, rooms: Str = "4") {
  fill_in_listing(tab, area, age, rooms, neighborhood)
  tab.click("Drop it in")
}

pub fn ask_to_forget(tab: BrowserTab, answer: Str) {
  tab.click("Forget my sales")
  tab.click(answer)
}

// The page hears this as it would hear another tab's save.
pub fn rewrite_saved(tab: BrowserTab, from: Str, to: Str) {
  saved = saved_text(tab)
  expect saved.contains(from)
  tab.store(:local, "price-tree-sales", saved.replace(from, to))
}

pub fn saved_text(tab: BrowserTab) -> Text {
  tab.stored(:local, "price-tree-sales") else panic("some sales are saved")
}

// Each leaf's count and exact price, from left to right.
pub fn leaf_labels(tab: BrowserTab) -> List<Text> {
  var labels = List<Text>()
  for at in 1..=tab.count(css(".branch")) {
    leaf = css(".orchard g.moves > g:nth-of-type({at}) > .leaf")
    if tab.count(leaf) == 1 { labels.push(tab.name_of(leaf)) }
  }

  labels
}

pub fn leaf_prices(tab: BrowserTab) -> List<Text> { tab.texts(css(".leaf text")) }

pub fn held_aside(tab: BrowserTab) -> List<Text> {
  tab.click("All the sales")
  tab.texts(css(".sales tr:has(.held) td:first-child"))
}

// A number in an attribute of a drawing, to the nearest whole one.
pub fn coordinate(tab: BrowserTab, target: Str, name: Str) -> Text? {
  tab.attribute(target, name)?.to_float()?.to_fixed(0)
}
