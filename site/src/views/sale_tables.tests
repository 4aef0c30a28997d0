import test_tabs { BrowserTab, css, open_tab, role, wait }
import ../rules/samples { elm_rows, half_dated_rows }
import ../visits { open_eight_sales, open_export, paste_sales, set_market }

with test_tabs

fn cells(tab: BrowserTab, column: Int) -> List<Text> {
  tab.texts(css(".sales td:nth-child({column})"))
}

// The one split prices small homes at $140,000 and large ones at $640,000.
fn open_table() -> BrowserTab {
  tab = open_eight_sales()
  tab.type("Held aside", "25")
  tab.type("Step", "1")
  tab.click("All the sales")
  tab
}

test "every sale is listed with its use, and with the price of the tree that's showing" {
  tab = open_table()
  expect cells(tab, 1) == ["1", "2", "3", "4", "5", "6", "7", "8"]
  expect tab.texts(css(".sales tbody tr:nth-child(5) td"))
    == ["5", "Mill", "2,400", "60", "4", "$520,000", "Held aside", "$640,000", "+$120,000", "Trace"]
  expect cells(tab, 7).count(use => use == "Growing") == 6
  expect cells(tab, 9)[..2] == ["+$140,000", "+$40,000"] and cells(tab, 9)[7] == "−$80,000"
  tab.click("Step back")
  expect cells(tab, 8).all(price => price == "$390,000")
}

test "a sale that's held aside can be traced, and isn't its own comparable" {
  tab = open_table()
  tab.click("Trace sale 5")
  wait(1s)
  expect tab.texts(css(".summary strong")) == ["$640,000"]
    and cells(tab, 1).sorted() == ["1", "3", "7"]
  expect tab.is_visible("This is sale 5, which went for $520,000.")
  expect tab.has_text(css(".basis"), "this tree typically misses by $101,980.")

  tab.type(role(:field, "Rooms"), "5")
  tab.click("Drop it in")
  wait(1s)
  expect tab.count(css(".summary")) == 1 and tab.count(css(".actual")) == 0
}

test "a long list of comparables is in pages, and starts over for another listing" {
  tab = open_tab("/")
  tab.click("Price a listing")
  tab.click("Drop it in")
  first_page = cells(tab, 1)
  tab.click("Next page")
  expect tab.has_text(css(".pages"), "6–10 of 150") and cells(tab, 1) != first_page
  tab.type(role(:field, "Rooms"), "9")
  tab.click("Drop it in")
  expect tab.has_text(css(".pages"), "1–5 of 150")
}

fn headers(tab: BrowserTab) -> Text { tab.texts(css(".sales th")).join(" | ") }

fn first_row(tab: BrowserTab) -> Text {
  tab.texts(css(".sales tbody tr:first-child td")).join(" | ")
}

test "dated sales are listed with both prices, and the miss is from the adjusted one" {
  set_time_limit(120s)
  tab = open_export("6")
  tab.click("All the sales")
  expect headers(tab)
    == "Sale | Address | Neighborhood | Sq ft | Age | Rooms | Sold on | Sold for | Adjusted | Use | Tree's price | Miss | Trace"
  expect first_row(tab)
    == "1 | 1 Elm St | Oak | 1,000 | 35 | 3 | Jan 15, 2025 | $200,000 | $224,000 | Growing | $231,367 | +$7,367 | Trace"
  expect cells(tab, 5) == ["35", "35", "36", "0", "26", "26"]
  expect cells(tab, 9) == ["$224,000", "$228,900", "$241,200", "$424,000", "$432,600", "$466,900"]

  set_market(tab, "-30")
  expect cells(tab, 9)[..2] == ["$100,000", "$115,500"]
  set_market(tab, "30", as_of: "2029-01")
  expect cells(tab, 9)[..4] == ["$400,000", "$420,000", "$390,000", "$760,000"]

  tab.click(role(:button, "Sold on"))
  expect cells(tab, 1) == ["1", "2", "4", "5", "6", "3"]
}

test "an undated sale keeps its price, and only the columns that a paste has are shown" {
  set_time_limit(120s)
  tab = open_export("6")
  paste_sales(tab, half_dated_rows)
  tab.click("All the sales")
  expect cells(tab, 4) == ["12", "12", "12", "12"]
  expect cells(tab, 6) == ["Dec 1, 2026", "Dec 1, 2026", "Undated", "Undated"]
  expect cells(tab, 8) == ["$100,601", "$301,500", "$310,000", "$320,000"]

  paste_sales(tab, elm_rows)
  expect headers(tab)
    == "Sale | Address | Neighborhood | Sq ft | Age | Rooms | Sold for | Use | Tree's price | Miss | Trace"
}

test "a suggested price names its month and change, and its comparables show both prices" {
  set_time_limit(120s)
  tab = open_export("6")
  tab.click("All the sales")
  tab.click("Trace sale 1")
  wait(1s)
  expect tab.texts(css(".summary strong, .terms"))
    == ["$231,367", "as of January 2027, at 6% a year"]
  expect tab.is_visible(
    "The average of 3 comparable sales, adjusted to prices from $224,000 to $241,200."
  )
  expect headers(tab)
    == "Sale | Address | Sold on | Sold for | Adjusted | Neighborhood | Sq ft | Age | Rooms"
  expect first_row(tab)
    == "1 | 1 Elm St | Jan 15, 2025 | $200,000 | $224,000 | Oak | 1,000 | 35 | 3"
  expect tab.is_visible("This is sale 1, which went for $200,000 and is adjusted to $224,000.")

  // The three are now $195,000, $207,375 and $245,500.
  set_market(tab, "-2.5", as_of: "2026-01")
  expect tab.texts(css(".summary strong, .terms"))
    == ["$215,958", "as of January 2026, at −2.5% a year"]
  expect tab.is_visible("This is sale 1, which went for $200,000 and is adjusted to $195,000.")
}

test "a table that's sorted by date outlasts sales that have none" {
  set_time_limit(120s)
  tab = open_export("6")
  tab.click("All the sales")
  tab.click(role(:button, "Sold on"))
  paste_sales(tab, elm_rows)
  expect cells(tab, 1) == ["1", "2", "3", "4"]
}
