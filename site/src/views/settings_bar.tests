import tasks
import test_tabs { BrowserTab, css, open_blank_tab, open_tab, wait }
import time
import ../rules/samples { eight_rows, export_rows, half_dated_rows, quarter_rows, rising_rows }
import ../visits {
  fill_in_listing, leaf_labels, leaf_prices, make_up_town, open_dated, open_eight_sales,
  open_export, open_latest, open_rising, open_sales, open_ticked, paste_sales, rewrite_saved,
  saved_text, set_market, set_smallest_leaf, step_forward,
}

with test_tabs

test "a smallest leaf that makes no sense is turned down, and one that's too large is explained" {
  tab = open_eight_sales()
  set_smallest_leaf(tab, each("0", "-3", "2.5", ""))
  step_forward(tab, 3)
  expect leaf_prices(tab).size == 4

  set_smallest_leaf(tab, "9")
  expect tab.has_text(css(".empty"), "The smallest leaf needs 9 sales that aren't held aside.")
  set_smallest_leaf(tab, "8")
  expect leaf_prices(tab) == ["$385k"] and tab.is_disabled(css(".next"))
}

test "holding other sales aside changes the tree, and not how many it has" {
  tab = open_tab("/")
  step_forward(tab, 1)
  tab.type("Most questions", "2")
  before = leaf_prices(tab)
  tab.click("Hold other sales aside")
  expect leaf_prices(tab) != before and tab.count(css(".dot")) == 150
}

test "with no market change, an export grows its tree from the sold prices" {
  tab = open_sales(export_rows)
  tab.type("Step", "1")
  expect tab.value("Market change").to_float() == 0.0
  expect tab.is_visible("Is it 1,550 sq ft or less?")
  expect leaf_labels(tab) == ["3 sales at $216,667", "3 sales at $426,667"]
}

test "a market change moves the leaves, the charts and the error, and is remembered" {
  set_time_limit(120s)
  tab = open_export("6")
  for _ in 0..2 {
    expect leaf_labels(tab) == ["3 sales at $231,367", "3 sales at $441,167"]
    expect tab.has_text(css(".legend"), "$224k") and tab.has_text(css(".legend"), "$467k")
    expect tab.texts(css(".winner small")) == ["Yes: 3 at $231k", "No: 3 at $441k"]
    expect tab.texts(css("dl .growing .amount")) == ["$14,067"]
    expect tab.value("Market change").to_float() == 6.0 and tab.value("Price as of") == "2027-01"
    tab.reload()
    tab.type("Step", "1")
  }
}

test "the page says how many sales were limited" {
  set_time_limit(120s)
  tab = open_export("6")
  expect tab.texts(css(".limited")).join("") == ""
  limits = "limited to half or double the sold price, or to the highest price allowed."
  set_market(tab, "-30")
  expect tab.texts(css(".limited")) == ["1 sale was {limits}"]
  set_market(tab, "30", as_of: "2029-01")
  expect tab.texts(css(".limited")) == ["2 sales were {limits}"]
}

test "a year of 28 is the year 28, which limits every dated sale" {
  set_time_limit(120s)
  tab = open_rising()
  set_market(tab, "6", as_of: "0028-06")
  expect tab.has_text(css(".limited"), "5 sales were limited")
  expect leaf_labels(tab) == ["3 sales at $112,333", "3 sales at $391,000"]
}

test "saying that sales were limited doesn't move the buttons" {
  set_time_limit(120s)
  tab = open_export("0")
  for width in [360, 993, 1_280] {
    tab.resize(width, 900)
    set_market(tab, "0", as_of: "2029-01")
    before = tab.bounding_box(css(".next")).y
    set_market(tab, "30", as_of: "2029-01")
    expect tab.has_text(css(".limited"), "2 sales") and tab.bounding_box(css(".next")).y == before
  }
}

test "a market change or a month that makes no sense isn't taken" {
  set_time_limit(120s)
  tab = open_export("6")
  set_market(tab, each("31", "-30.1", "6.25", ""), as_of: "")
  expect leaf_labels(tab) == ["3 sales at $231,367", "3 sales at $441,167"]
  tab.click(css("h1"))
  for _ in 0..2 {
    expect tab.value("Market change").to_float() == 6.0 and tab.value("Price as of") == "2027-01"
    tab.reload()
  }
}

test "a month can be typed a key at a time, and one that's left half erased comes back" {
  set_time_limit(120s)
  tab = open_export("6")
  tab.focus("Price as of")
  for key in ["0", "6", "tab", "2", "0", "2", "9"] { tab.press(key) }
  expect tab.value("Price as of") == "2029-06"
  tab.press("backspace")
  tab.click(css("h1"))
  expect tab.value("Price as of") == "2029-06"
}

test "the month is the current one where she is, until she sets it" {
  set_time_limit(120s)

  // That's an hour before February begins in Tokyo.
  _ = tasks.sleep((time.parse("2040-01-31T14:00:00Z") else panic("it's a time")) - Clock.now())
  tab = open_blank_tab()
  tab.set_time_zone("Asia/Tokyo")
  tab.visit("/")
  paste_sales(tab, export_rows)
  tab.type("Market change", "6")
  tab.press("enter")
  expect tab.value("Price as of") == "2040-01"
  wait(62m)
  expect tab.value("Price as of") == "2040-02"

  set_market(tab, "6", as_of: "2026-05")
  wait(2m)
  tab.reload()
  expect tab.value("Price as of") == "2026-05"
}

test "a market change regrows a tree that had started, here and in another tab" {
  set_time_limit(120s)
  tab = open_export("0")
  other_tab = open_tab("/")
  for each_tab in [tab, other_tab] { each_tab.type("Step", "2") }
  set_market(tab, "6")
  expect leaf_labels(tab).size == 2 and leaf_labels(other_tab) == leaf_labels(tab)
}

test "another way of holding sales aside regrows the tree" {
  set_time_limit(120s)
  tab = open_latest("0")
  set_smallest_leaf(tab, "1")
  tab.type("Step", "1")
  expect leaf_labels(tab).size == 2
  tab.type("Hold sales aside", "by lot")
  expect leaf_labels(tab).size == 4
}

test "a market change doesn't clear a listing that's being filled in" {
  set_time_limit(120s)
  tab = open_export("0")
  tab.click("Price a listing")
  tab.type("Floor area (sq ft)", "1234")
  set_market(tab, "-30", as_of: "2028-01")
  expect tab.value("Floor area (sq ft)") == "1234"
}

test "sales with no date column aren't offered the settings for dates" {
  set_time_limit(120s)
  tab = open_export("6")
  expect tab.is_visible("Market change") and tab.is_visible("Price as of")
  if each(true, false) { make_up_town(tab) } else { paste_sales(tab, eight_rows) }
  expect not tab.is_visible("Market change") and not tab.is_visible("Price as of")
}

fn held_aside(tab: BrowserTab) -> List<Text> {
  tab.click("All the sales")
  tab.texts(css(".sales tr:has(.held) td:first-child"))
}

test "the latest sales are held aside, and then there's no lot to draw again" {
  set_time_limit(120s)
  tab = open_latest("0")
  expect held_aside(tab) == ["3", "6"] and tab.is_disabled("Hold other sales aside")
  expect leaf_labels(tab) == ["2 sales at $205,000", "2 sales at $410,000"]
  expect tab.texts(css("dl .held .amount")) == ["$43,157"]

  set_market(tab, "6")
  expect leaf_labels(tab) == ["2 sales at $226,450", "2 sales at $428,300"]
  expect tab.texts(css("dl .held .amount")) == ["$29,219"]

  tab.reload()
  expect held_aside(tab) == ["3", "6"]
  tab.type("Hold sales aside", "by lot")
  expect held_aside(tab) != ["3", "6"] and tab.is_enabled("Hold other sales aside")
}

test "a new price and date for one of the latest leave the tree as it was" {
  set_time_limit(120s)
  tab = open_latest("6")
  paste_sales(tab, export_rows.replace("2026-10-02,460000", "2027-06-01,900000"))
  tab.type("Step", "1")
  expect leaf_labels(tab) == ["2 sales at $226,450", "2 sales at $428,300"]
  expect held_aside(tab) == ["3", "6"]
  expect tab.texts(css(".sales tr:last-child td:nth-child(9)")) == ["$877,500"]
}

test "undated sales are the oldest, and in a tie the later row is newer" {
  set_time_limit(120s)
  tab = open_latest("6")
  paste_sales(tab, half_dated_rows)
  expect held_aside(tab) == ["2"]
}

test "the settings for dates leave a town's tree as it was, and come back with the paste" {
  set_time_limit(120s)
  tab = open_latest("6")
  make_up_town(tab)
  expect not tab.is_visible("Hold sales aside") and tab.is_enabled("Hold other sales aside")

  // This is the first town, whose figures are from before sales had dates.
  saved = saved_text(tab)
  seed = saved.cut('[').1?.cut(',').0 else panic("a town has a seed")
  rewrite_saved(tab, seed, "18")
  set_smallest_leaf(tab, "4")
  expect tab.is_visible("Lowest held aside: $103,744 with 12 leaves")
  expect tab.count(css(".judgment b")) == 2

  set_smallest_leaf(tab, "2")
  tab.click("Hold other sales aside")
  tab.click("Change the sales")
  tab.click("Use 6 sales")
  tab.type("Step", "1")
  expect tab.value("Market change").to_float() == 6.0 and tab.value("Hold sales aside") == "latest"
  expect leaf_labels(tab) == ["2 sales at $226,450", "2 sales at $428,300"]
}

const leaves_at_typed_change: List<Text> = ["3 sales at $231,360", "3 sales at $590,047"]
const leaves_from_the_sales: List<Text> = ["3 sales at $246,085", "3 sales at $607,749"]

fn finding(tab: BrowserTab) -> Text { tab.texts(css(".trend")).join("") }

fn adjusted_prices(tab: BrowserTab) -> List<Text> {
  tab.click("All the sales")
  tab.texts(css(".sales td:nth-child(8)"))
}

test "the box puts the change from the sales in place of the one that was typed" {
  set_time_limit(120s)
  tab = open_rising()
  expect not tab.is_checked("From the sales") and finding(tab) == ""
  expect leaf_labels(tab) == leaves_at_typed_change

  tab.click("From the sales")
  expect tab.value("Market change") == "6.4" and tab.is_disabled("Market change")
  expect finding(tab) == "The change is 6.4% a year, from 4 sales."
  expect leaf_labels(tab) == leaves_from_the_sales
  expect adjusted_prices(tab)
    == ["$225,600", "$227,696", "$284,960", "$614,533", "$608,715", "$600,000"]

  fill_in_listing(tab, "1000", "20", "3", "Oak")
  tab.press_in("Rooms", "enter")
  wait(3s)
  expect tab.is_visible("$246,085")
  expect tab.texts(css(".terms")) == ["as of January 2027, at 6.4% a year"]
}

test "the tick is remembered, the month has no say in the figure, and the typed change comes back" {
  set_time_limit(120s)
  tab = open_ticked()
  tab.reload()
  for step in ["0", "2", "1"] {
    tab.type("Step", step)
    expect tab.is_checked("From the sales") and tab.value("Market change") == "6.4"
  }

  tab.type("Price as of", "2028-01")
  tab.press("enter")
  expect tab.value("Market change") == "6.4"
  expect leaf_labels(tab) == ["3 sales at $260,464", "3 sales at $632,197"]

  tab.type("Price as of", "2027-01")
  tab.click("From the sales")
  expect tab.value("Market change") == "2.0" and tab.is_enabled("Market change")
  expect leaf_labels(tab) == leaves_at_typed_change and finding(tab) == ""
}

test "a change that's still being typed gives way to the figure, and is kept if it makes sense" {
  set_time_limit(120s)
  (typed, kept) = each(("5", "5.0"), ("31", "2.0"))
  tab = open_rising()
  tab.type("Market change", typed)
  tab.click("From the sales")
  expect tab.value("Market change") == "6.4" and leaf_labels(tab) == leaves_from_the_sales
  tab.click("From the sales")
  expect tab.value("Market change") == kept
}

test "a tick in one tab reaches another, even while a change is being typed there" {
  set_time_limit(120s)
  (tab, other_tab) = (open_rising(), open_tab("/"))
  tab.type("Market change", "5")
  other_tab.click("From the sales")
  expect tab.is_checked("From the sales") and leaf_labels(tab) == leaves_from_the_sales
  expect tab.value("Market change") == "6.4"
}

test "the figure follows new sales" {
  set_time_limit(120s)
  tab = open_ticked()
  paste_sales(tab, rising_rows.replace("09-15,2000", "09-15,2200"))
  tab.type("Step", "1")
  expect tab.value("Market change") == "1.0"
  expect leaf_labels(tab) == ["3 sales at $228,013", "3 sales at $586,023"]

  paste_sales(tab, rising_rows.replace("596000", "506000"))
  tab.type("Step", "1")
  expect tab.value("Market change") == "-3.2"
  expect leaf_labels(tab) == ["3 sales at $213,957", "3 sales at $539,445"]
}

test "a town isn't offered the box or adjusted, and the tick comes back with the paste" {
  set_time_limit(120s)
  tab = open_ticked()
  make_up_town(tab)
  expect not tab.is_visible("From the sales") and finding(tab) == ""

  // A town's homes sell for whole thousands.
  tab.click("All the sales")
  expect tab.texts(css(".sales td:nth-child(6)")).count(price => price.ends_with(",000")) == 10

  tab.click("Change the sales")
  tab.click("Use 6 sales")
  expect tab.is_checked("From the sales") and tab.value("Market change") == "6.4"
}

test "the page says when the change from the sales was limited" {
  set_time_limit(120s)
  tab = open_ticked()
  set_smallest_leaf(tab, "1")
  for (price, change, said) in [
    ("203025", "6.1", "The change is 6.1% a year, from 2 sales."),
    ("196975", "-6.1", "The change is −6.1% a year, from 2 sales."),
    ("230000", "30.0", "The change was limited to 30% a year, from 2 sales."),
    ("170000", "-30.0", "The change was limited to −30% a year, from 2 sales."),
  ] {
    paste_sales(tab, quarter_rows.replace("203025", price))
    expect tab.value("Market change") == change and finding(tab) == said
  }
}

test "sales that can't show a change get 0%, and not the change that was typed" {
  set_time_limit(120s)
  tab = open_ticked()
  set_smallest_leaf(tab, "1")
  for (from, to, reason) in [
    ("2026-04-01", "2026-03-31", "2 sales were pooled: their older and newer halves are under 3"),
    ("Oak,203025", "Elm,203025", "0 sales were pooled: no neighborhood has two dated sales"),
  ] {
    paste_sales(tab, quarter_rows.replace(from, to))
    expect finding(tab).starts_with("The sales can't show a change, so 0% is used. {reason}")
    expect tab.value("Market change") == "0.0" and adjusted_prices(tab) == ["$200,000", "$203,025"]
  }
}

test "the figure follows which sales are held aside, and their prices move neither it nor the tree" {
  set_time_limit(120s)
  tab = open_ticked()
  set_smallest_leaf(tab, "2")
  tab.type("Held aside", "15")
  tab.type("Hold sales aside", "the latest")

  // Without sale 5, only sales 1 and 2 are pooled, which rise by 7% in a year.
  for price in ["596000", "900000"] {
    paste_sales(tab, rising_rows.replace("596000", price))
    tab.type("Step", "1")
    expect held_aside(tab) == ["5"]
    expect finding(tab)
      == "The change is 7% a year, from 2 sales. Sales held aside have no say in it."
    expect leaf_labels(tab) == ["3 sales at $248,093", "2 sales at $610,292"]
  }
}

test "in any lot, the box gives the tree and the prices that typing its figure would" {
  set_time_limit(120s)
  tab = open_ticked()
  set_smallest_leaf(tab, "2")
  tab.type("Held aside", "15")
  var figures = Set<Text>()
  for _ in 0..4 {
    tab.click("Hold other sales aside")
    (figure, leaves, prices) = (tab.value("Market change"), leaf_labels(tab), adjusted_prices(tab))
    _ = figures.add(figure)
    tab.click("From the sales")
    set_market(tab, figure)
    expect leaf_labels(tab) == leaves and adjusted_prices(tab) == prices
    tab.click("From the sales")
    expect tab.value("Market change").to_float() == figure.to_float()
  }

  expect figures.size > 1
}

test "settings that were saved before there was a box still open, with it unticked" {
  set_time_limit(120s)
  tab = open_ticked()
  tab.store(
    :local,
    "price-tree-dated-settings",
    `{"change":6.0,"as_of":"2026-05","held_by":"latest"}`,
  )
  tab.reload()
  expect not tab.is_checked("From the sales") and tab.value("Market change") == "6.0"
  expect tab.value("Price as of") == "2026-05" and tab.value("Hold sales aside") == "latest"
}

// A real browser may drop characters from what's put in a field, so this moves to Chromium.
fn paste_over(tab: BrowserTab, field: Str, text: Str) {
  _ = tab.bounding_box(field)
  tab.press_in(field, "ctrl+a")
  tab.paste(field, text)
  tab.press("enter")
}

// The newest toast, without its button.
fn refusal(tab: BrowserTab) -> Text { tab.texts(css(".toast")).first()?.strip_suffix(" ×") else "" }

test "a market change that's pasted keeps its sign, however that's written" {
  set_time_limit(120s)
  tab = open_dated(rising_rows.replace("596000", "506000"), "2", smallest_leaf: "3")
  falling: (Str, List<Text>) = ("-3.2", ["3 sales at $213,957", "3 sales at $539,445"])
  rising: (Str, List<Text>) = ("3.2", ["3 sales at $235,376", "3 sales at $564,555"])
  for (text, (shown, leaves)) in [
    ("−3.2", falling), ("+3.2", rising), ("–3.2", falling), ("3.2%", rising), ("-3.2", falling),
    (" 3.2 ", rising), ("−3.2%", falling),
  ] {
    paste_over(tab, "Market change", text)
    for _ in 0..2 {
      tab.type("Step", "1")
      expect tab.value("Market change") == shown and leaf_labels(tab) == leaves
      tab.reload()
    }
  }
}

test "a market change that isn't a plain number is turned down, and the one in use stays" {
  set_time_limit(120s)
  tab = open_rising()
  for text in ["(3.2)", "1/2", "1 2", "6,5", "down 3.2"] {
    paste_over(tab, "Market change", text)
    expect tab.value("Market change") == "2.0" and leaf_labels(tab) == leaves_at_typed_change
    expect refusal(tab)
      == "Market change: “{text}” wasn't used. Enter a number from −30 to 30, in tenths."
  }
}

test "a needless zero and outer spaces are harmless, but not an inner space or an exponent" {
  set_time_limit(120s)
  tab = open_rising()
  set_market(tab, "6.50")
  expect tab.value("Market change") == "6.5"
  expect leaf_labels(tab) == ["3 sales at $246,420", "3 sales at $608,152"]
  for text in ["3.2 %", "1e1"] {
    set_market(tab, text)
    expect tab.value("Market change") == "6.5"
    expect refusal(tab)
      == "Market change: “{text}” wasn't used. Enter a number from −30 to 30, in tenths."
  }

  set_smallest_leaf(tab, "3.0")
  expect refusal(tab) == "Smallest leaf: “3.0” wasn't used. Enter a whole number, 1 or more."
  set_smallest_leaf(tab, " 2 ")
  expect tab.value("Smallest leaf") == "2"
}

// Each of these changes what a number means, or makes it no number, wherever it's put.
const stray_marks = ["/", ",", "(", "$", "x", "e", "—", "½", "−−", "%%", "_"]

// Without its stray mark, each entry would be a figure that the field takes.
test "no setting is used as anything but what was written, whether it's pasted or typed" {
  set_time_limit(180s)
  (field, digits, kept) = each(("Market change", "12", "2.0"), ("Smallest leaf", "12", "3"))
  is_typed = each(false, true)
  tab = open_rising()
  for i, mark in stray_marks {
    at = (i + if is_typed { 1 } else { 0 }) % 3
    text = "{digits[..at]}{mark}{digits[at..]}"
    if is_typed {
      tab.type(field, text)
      tab.press("enter")
    } else {
      paste_over(tab, field, text)
    }

    expect tab.value(field) == kept and leaf_labels(tab) == leaves_at_typed_change
    expect refusal(tab).starts_with("{field}: “{text}” wasn't used.")
  }
}

// Any such field would change what's written before the page could turn it down.
test "no panel has a browser's own number field" {
  set_time_limit(120s)
  tab = open_rising()
  for panel in ["Find a split", "Price a listing", "All the sales"] {
    tab.click(panel)
    expect tab.count(css("input")) > 0 and tab.count(css("input[type=number]")) == 0
  }
}

test "the arrows step a setting from what's written, and stop at its limits" {
  set_time_limit(120s)
  tab = open_rising()
  for (field, written, key, expected) in [
    ("Market change", "−0.1", "up", "0.0"), ("Market change", "0.0", "down", "-0.1"),
    ("Market change", "30", "up", "30.0"), ("Smallest leaf", "1", "down", "1"),
    ("Smallest leaf", "2", "up", "3"),
  ] {
    tab.type(field, written)
    tab.press(key)
    expect tab.value(field) == expected
  }

  tab.type("Market change", "2.1")
  tab.click(css(".dated .down"))
  expect tab.value("Market change") == "2.0" and leaf_labels(tab) == leaves_at_typed_change
  tab.hover("Smallest leaf")
  tab.click(css(".masthead .up"))
  expect tab.value("Smallest leaf") == "4" and refusal(tab) == ""
}

test "a placeholder date has no say in the change from the sales, but a date in range does" {
  set_time_limit(120s)
  tab = open_ticked()
  for date in ["1/1/1900", "12/31/1970", "1/1/70", "2069-01-01", "12/31/9999"] {
    paste_sales(tab, "{rising_rows}\n{date},1000,20,3,Oak,205000")
    tab.type("Step", "1")
    expect finding(tab) == "The change is 6.4% a year, from 4 sales."
    expect leaf_labels(tab) == ["4 sales at $235,814", "3 sales at $607,749"]
    tab.click("Change the sales")
    expect tab.texts(css(".undated li")) == ["Line 7 is undated.", "Line 8 is undated."]
    expect tab.has_text(css(".report"), "from 1971 to 2068")
    tab.click("Cancel")
  }

  for (date, change) in [("1971-01-01", "0.5"), ("2068-12-31", "0.2")] {
    paste_sales(tab, "{rising_rows}\n{date},1000,20,3,Oak,205000")
    expect finding(tab) == "The change is {change}% a year, from 6 sales."
  }
}
