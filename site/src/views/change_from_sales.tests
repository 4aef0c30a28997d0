// "From the sales", in the bar of settings for dated sales.
import test_tabs { BrowserTab, css, open_tab, wait }
import ../rules/samples { quarter_rows, rising_rows }
import ../visits {
  fill_in_listing, held_aside, leaf_labels, make_up_town, open_rising, open_ticked, paste_sales,
  rising_leaves, set_market, set_smallest_leaf,
}

with test_tabs

const leaves_from_the_sales: List<Text> = ["3 sales at $246,085", "3 sales at $607,749"]

fn finding(tab: BrowserTab) -> Text { tab.texts(css(".trend")).join("") }

fn adjusted_prices(tab: BrowserTab) -> List<Text> {
  tab.click("All the sales")
  tab.texts(css(".sales td:nth-child(8)"))
}

test "the box puts the change from the sales in place of the one that was typed" {
  set_time_limit(120s)
  tab = open_rising()
  expect not tab.is_checked("From the sales") and finding(tab) == ""
  expect leaf_labels(tab) == rising_leaves

  tab.click("From the sales")
  expect tab.value("Market change") == "6.4" and tab.is_disabled("Market change")
  expect finding(tab) == "The change is 6.4% a year, from 4 sales."
  expect leaf_labels(tab) == leaves_from_the_sales
  expect adjusted_prices(tab)
    == ["$225,600", "$227,696", "$284,960", "$614,533", "$608,715", "$600,000"]

  fill_in_listing(tab, "1000", "20", "3", "Oak")
  tab.press_in("Rooms", "enter")
  wait(3s)
  expect tab.is_visible("$246,085")
  expect tab.texts(css(".terms")) == ["as of January 2027, at 6.4% a year"]
}

test "the tick is remembered, the month has no say in the figure, and the typed change comes back" {
  set_time_limit(120s)
  tab = open_ticked()
  tab.reload()
  for step in ["0", "2", "1"] {
    tab.type("Step", step)
    expect tab.is_checked("From the sales") and tab.value("Market change") == "6.4"
  }

  tab.type("Price as of", "2028-01")
  tab.press("enter")
  expect tab.value("Market change") == "6.4"
  expect leaf_labels(tab) == ["3 sales at $260,464", "3 sales at $632,197"]

  tab.type("Price as of", "2027-01")
  tab.click("From the sales")
  expect tab.value("Market change") == "2.0" and tab.is_enabled("Market change")
  expect leaf_labels(tab) == rising_leaves and finding(tab) == ""
}

test "a change that's still being typed gives way to the figure, and is kept if it makes sense" {
  set_time_limit(120s)
  (typed, kept) = each(("5", "5.0"), ("31", "2.0"))
  tab = open_rising()
  tab.type("Market change", typed)
  tab.click("From the sales")
  expect tab.value("Market change") == "6.4" and leaf_labels(tab) == leaves_from_the_sales
  tab.click("From the sales")
  expect tab.value("Market change") == kept
}

test "a tick in one tab reaches another, even while a change is being typed there" {
  set_time_limit(120s)
  (tab, other_tab) = (open_rising(), open_tab("/"))
  tab.type("Market change", "5")
  other_tab.click("From the sales")
  expect tab.is_checked("From the sales") and leaf_labels(tab) == leaves_from_the_sales
  expect tab.value("Market change") == "6.4"
}

test "the figure follows new sales" {
  set_time_limit(120s)
  tab = open_ticked()
  paste_sales(tab, rising_rows.replace("09-15,2000", "09-15,2200"))
  tab.type("Step", "1")
  expect tab.value("Market change") == "1.0"
  expect leaf_labels(tab) == ["3 sales at $228,013", "3 sales at $586,023"]

  paste_sales(tab, rising_rows.replace("596000", "506000"))
  tab.type("Step", "1")
  expect tab.value("Market change") == "-3.2"
  expect leaf_labels(tab) == ["3 sales at $213,957", "3 sales at $539,445"]
}

test "a town isn't offered the box or adjusted, and the tick comes back with the paste" {
  set_time_limit(120s)
  tab = open_ticked()
  make_up_town(tab)
  expect not tab.is_visible("From the sales") and finding(tab) == ""

  // A town's homes sell for whole thousands.
  tab.click("All the sales")
  expect tab.texts(css(".sales td:nth-child(6)")).count(price => price.ends_with(",000")) == 10

  tab.click("Change the sales")
  tab.click("Use 6 sales")
  expect tab.is_checked("From the sales") and tab.value("Market change") == "6.4"
}

test "the page says when the change from the sales was limited" {
  set_time_limit(120s)
  tab = open_ticked()
  set_smallest_leaf(tab, "1")
  for (price, change, said) in [
    ("203025", "6.1", "The change is 6.1% a year, from 2 sales."),
    ("196975", "-6.1", "The change is −6.1% a year, from 2 sales."),
    ("230000", "30.0", "The change was limited to 30% a year, from 2 sales."),
    ("170000", "-30.0", "The change was limited to −30% a year, from 2 sales."),
  ] {
    paste_sales(tab, quarter_rows.replace("203025", price))
    expect tab.value("Market change") == change and finding(tab) == said
  }
}

test "sales that can't show a change get 0%, and not the change that was typed" {
  set_time_limit(120s)
  tab = open_ticked()
  set_smallest_leaf(tab, "1")
  for (from, to, reason) in [
    ("2026-04-01", "2026-03-31", "2 sales were pooled: their older and newer halves are under 3"),
    ("Oak,203025", "Elm,203025", "0 sales were pooled: no neighborhood has two dated sales"),
  ] {
    paste_sales(tab, quarter_rows.replace(from, to))
    expect finding(tab).starts_with("The sales can't show a change, so 0% is used. {reason}")
    expect tab.value("Market change") == "0.0" and adjusted_prices(tab) == ["$200,000", "$203,025"]
  }
}

test "the figure follows which sales are held aside, and their prices move neither it nor the tree" {
  set_time_limit(120s)
  tab = open_ticked()
  set_smallest_leaf(tab, "2")
  tab.type("Held aside", "15")
  tab.type("Hold sales aside", "the latest")

  // Without sale 5, only sales 1 and 2 are pooled, which rise by 7% in a year.
  for price in ["596000", "900000"] {
    paste_sales(tab, rising_rows.replace("596000", price))
    tab.type("Step", "1")
    expect held_aside(tab) == ["5"]
    expect finding(tab)
      == "The change is 7% a year, from 2 sales. Sales held aside have no say in it."
    expect leaf_labels(tab) == ["3 sales at $248,093", "2 sales at $610,292"]
  }
}

test "in any lot, the box gives the tree and the prices that typing its figure would" {
  set_time_limit(120s)
  tab = open_ticked()
  set_smallest_leaf(tab, "2")
  tab.type("Held aside", "15")
  var figures = Set<Text>()
  for _ in 0..4 {
    tab.click("Hold other sales aside")
    (figure, leaves, prices) = (tab.value("Market change"), leaf_labels(tab), adjusted_prices(tab))
    _ = figures.add(figure)
    tab.click("From the sales")
    set_market(tab, figure)
    expect leaf_labels(tab) == leaves and adjusted_prices(tab) == prices
    tab.click("From the sales")
    expect tab.value("Market change").to_float() == figure.to_float()
  }

  expect figures.size > 1
}

test "a placeholder date has no say in the change from the sales, but a date in range does" {
  set_time_limit(120s)
  tab = open_ticked()
  for date in ["1/1/1900", "12/31/1970", "1/1/70", "2069-01-01", "12/31/9999"] {
    paste_sales(tab, "{rising_rows}\n{date},1000,20,3,Oak,205000")
    tab.type("Step", "1")
    expect finding(tab) == "The change is 6.4% a year, from 4 sales."
    expect leaf_labels(tab) == ["4 sales at $235,814", "3 sales at $607,749"]
    tab.click("Change the sales")
    expect tab.texts(css(".undated li")) == ["Line 7 is undated.", "Line 8 is undated."]
    expect tab.has_text(css(".report"), "from 1971 to 2068")
    tab.click("Cancel")
  }

  for (date, change) in [("1971-01-01", "0.5"), ("2068-12-31", "0.2")] {
    paste_sales(tab, "{rising_rows}\n{date},1000,20,3,Oak,205000")
    expect finding(tab) == "The change is {change}% a year, from 6 sales."
  }
}
