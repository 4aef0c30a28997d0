import test_tabs { BrowserTab, css, open_tab, role, wait }
import ../visits { open_eight_sales }

with test_tabs

fn cells(tab: BrowserTab, column: Int) -> List<Text> {
  tab.texts(css(".sales td:nth-child({column})"))
}

// The one split prices small homes at $140,000 and large ones at $640,000.
fn open_table() -> BrowserTab {
  tab = open_eight_sales()
  tab.type("Held aside", "25")
  tab.type("Step", "1")
  tab.click("All the sales")
  tab
}

test "every sale is listed with its use, and with the price of the tree that's showing" {
  tab = open_table()
  expect cells(tab, 1) == ["1", "2", "3", "4", "5", "6", "7", "8"]
  expect tab.texts(css(".sales tbody tr:nth-child(5) td"))
    == ["5", "Mill", "2,400", "60", "4", "$520,000", "Held aside", "$640,000", "+$120,000", "Trace"]
  expect cells(tab, 7).count(use => use == "Growing") == 6
  expect cells(tab, 9)[..2] == ["+$140,000", "+$40,000"] and cells(tab, 9)[7] == "−$80,000"
  tab.click("Step back")
  expect cells(tab, 8).all(price => price == "$390,000")
}

test "a sale that's held aside can be traced, and isn't its own comparable" {
  tab = open_table()
  tab.click("Trace sale 5")
  wait(1s)
  expect tab.texts(css(".summary strong")) == ["$640,000"]
    and cells(tab, 1).sorted() == ["1", "3", "7"]
  expect tab.is_visible("This is sale 5, which went for $520,000.")
  expect tab.has_text(css(".basis"), "this tree typically misses by $101,980.")

  tab.type(role(:field, "Rooms"), "5")
  tab.click("Drop it in")
  wait(1s)
  expect tab.count(css(".summary")) == 1 and tab.count(css(".actual")) == 0
}

test "a long list of comparables is in pages, and starts over for another listing" {
  tab = open_tab("/")
  tab.click("Price a listing")
  tab.click("Drop it in")
  first_page = cells(tab, 1)
  tab.click("Next page")
  expect tab.has_text(css(".pages"), "6–10 of 150") and cells(tab, 1) != first_page
  tab.type(role(:field, "Rooms"), "9")
  tab.click("Drop it in")
  expect tab.has_text(css(".pages"), "1–5 of 150")
}
