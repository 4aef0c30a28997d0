import test_tabs { BrowserTab, css, open_tab, role }
import ../rules/samples { rising_rows }
import ../visits { coordinate, open_eight_sales, open_sales, paste_sales, step_forward }

with test_tabs

fn readout(tab: BrowserTab, card: Str) -> Text { tab.texts(css("{card} .readout > *")).join(" | ") }

fn height_of(tab: BrowserTab, line: Str) -> Text? {
  tab.attribute(css(line), "y1")?.to_float()?.to_fixed(1)
}

test "each feature shows its best threshold, and the best of all is marked" {
  tab = open_eight_sales()
  expect tab.texts(css(".group > *"))
    == ["8 sales", "have a typical error of $238,694 at one price."]
  expect readout(tab, ".winner")
    == "≤ 1,650 sq ft | cuts error by $159,007 | Yes: 4 at $160k | No: 4 at $610k"
  expect readout(tab, ".rooms")
    == "≤ 3 rooms | cuts error by $38,445 | Yes: 2 at $160k | No: 6 at $460k"
  expect readout(tab, ".neighborhood")
    == "Mill | cuts error by $1,313 | Yes: 4 at $360k | No: 4 at $410k"
  expect tab.texts(css(".neighborhood .label")) == ["Mill", "Park"]
  expect tab.count(css(".area .sale")) == 8
}

test "the curve is drawn from the gains, with forbidden thresholds apart" {
  tab = open_eight_sales()

  // Three to five rooms span 46 to 310. Both cuts are $38,445 of the tallest, which is 46 high.
  expect tab.attribute(css(".rooms .curve"), "points") == "134.0,158.9 222.0,158.9"
  expect tab.attribute(css(".area .stems .forbidden"), "d")?.split('M').count() == 3

  // The sides average $160,000 and $460,000, on an axis from $100,000 at 104 to $720,000 at 8.
  expect height_of(tab, ".rooms .average:nth-of-type(2)") == "94.7"
  expect height_of(tab, ".rooms .average:nth-of-type(3)") == "48.3"
}

test "a sale is plotted by its feature and its price, in line with the labels" {
  tab = open_eight_sales()

  // The first sale is 2,000 sq ft, of 1,000 to 2,600, and $500,000, of $100,000 to $720,000.
  first_sale = css(".area .sale:nth-of-type(1)")
  expect coordinate(tab, first_sale, "cx") == "211" and coordinate(tab, first_sale, "cy") == "42"
  expect coordinate(tab, css(".area .sale:nth-of-type(2)"), "cy") == "104"
  expect coordinate(tab, css(".area .label", text: "2,000"), "x") == "211"
  expect coordinate(tab, css(".neighborhood .label", text: "Mill"), "x") == "112"

  // A label's baseline is 3.5 below its line, which is at 57.5.
  expect coordinate(tab, css(".area .tick", text: "$400k"), "y") == "61"
}

test "sliding a threshold shows what it would do, and changes nothing in the tree" {
  tab = open_eight_sales()
  tab.type("Floor area threshold", "0")
  expect readout(tab, ".area")
    == "≤ 1,050 sq ft | leaves too few sales | Yes: 1 at $100k | No: 7 at $426k"
  tab.type("Floor area threshold", "1")
  step_forward(tab, 1)
  expect tab.texts(css(".fork text")) == ["≤ 1,650 sq ft"]
  expect readout(tab, ".area").starts_with("≤ 1,650 sq ft")
}

test "the threshold follows the pointer, and goes back to the best when it leaves" {
  set_time_limit(120s)
  tab = open_eight_sales()
  tab.point_at(role(:img, "Price by floor area"), 260.0, 40.0)
  expect readout(tab, ".area").starts_with("≤ 2,300 sq ft")
  tab.hover(css("h1"))
  expect readout(tab, ".area").starts_with("≤ 1,650 sq ft")
}

test "a fork or a leaf can be picked, and a leaf says why it's the end" {
  set_time_limit(120s)
  tab = open_eight_sales()
  step_forward(tab, 3)
  tab.click("Is it 32 years old or newer?")
  expect tab.texts(css(".group > *"))
    == ["4 sales", "> 1,650 sq ft", "have a typical error of $100,499 at one price."]
  expect readout(tab, ".winner")
    == "≤ 32 years | cuts error by $90,499 | Yes: 2 at $710k | No: 2 at $510k"

  tab.press_in("2 sales at $210,000", "enter")
  expect tab.texts(css(".group .badge")) == ["≤ 1,650 sq ft", "not Mill"]
  expect tab.is_visible("This leaf can't be split, since each side would need 2 sales.")
  expect tab.is_visible("These sales don't differ in neighborhood.")
    and tab.count(css(".winner")) == 0

  // The leaf that was picked isn't in the new tree.
  tab.type("Most questions", "1")
  tab.click(role(:button, "4 sales at $610,000"))
  expect tab.is_visible("This leaf can't be split, since it has had its 1 question.")
}

test "sales that all have one price can't be split" {
  tab = open_sales("900,1,3,Mill,5000\n950,2,4,Park,5000\n".repeat(2))
  expect tab.is_visible(
    "This leaf can't be split, since no permitted threshold that was tried cuts its error."
  )
  expect tab.has_text(css(".caption"), "No permitted split that was tried would do better.")
}

test "close prices don't give two lines of a chart the same label" {
  tab = open_sales("900,1,3,Mill,400000\n950,2,4,Park,402000")
  expect tab.texts(css(".area .grid + .tick")) == ["$400k", "$401k", "$402k"]
}

// There are four sales in each, and each is dearer than the one before.
fn paste_neighborhoods(tab: BrowserTab, names: [Text]) {
  rows = List.filled_by(4 * names.size, i => "{900 + i},1,3,{names[i / 4]},{200_000 + 1_000 * i}")
  paste_sales(tab, "area,age,rooms,neighborhood,price\n{rows.join("\n")}")
}

test "no two labels under the neighborhood chart touch or read alike" {
  set_time_limit(120s)
  (tab, label) = (open_tab("/"), css(".neighborhood .label"))
  tab.resize(each(1_400, 360), 900)
  expect tab.texts(label).sorted()
    == ["Cedar Hills", "Foundry Row", "Lakeside", "Millbrook", "Old Town"]

  paste_neighborhoods(tab, List.filled_by(10, i => "Ward {10 + i}"))
  expect tab.count(css(".neighborhood .sale")) == 30 and tab.texts(label) == []

  for (count, rest) in [
    (10, "0210"), (14, "WWW"), (5, " MEADOWWOOD"), (7, "ЖШЩЮЖШЩ"), (6, "東京都千代田区"),
  ] {
    paste_neighborhoods(tab, List.filled_by(count, i => "{i}{rest}"))
    boxes = tab.bounding_boxes(label)
    expect boxes.size >= 2 and Set.of(tab.texts(label)).size == boxes.size
    for i in 1..boxes.size { expect boxes[i - 1].x + boxes[i - 1].width < boxes[i].x }
  }

  paste_sales(tab, rising_rows)
  tab.type("Held aside", "0")
  expect tab.texts(label) == ["Oak", "Elm"]
}
