import test_tabs { BrowserTab, css, role, wait }
import ../rules/samples { eight_rows }
import ../visits { drop_listing, leaf_labels, open_eight_sales, open_sales, paste_sales }

with test_tabs

fn price(tab: BrowserTab) -> List<Text> { tab.texts(css(".summary strong")) }

fn open_grown_tree() -> BrowserTab {
  tab = open_eight_sales()
  tab.type("Step", "3")
  tab
}

test "a listing climbs a fork at a time, to its price and its comparables" {
  tab = open_grown_tree()
  drop_listing(tab, "2500", "12", "Park")
  expect tab.count(css(".path li")) == 1 and price(tab).is_empty()
  wait(800ms)
  expect tab.count(css(".path li")) == 2 and tab.count(css(".trail")) == 2
  wait(800ms)

  expect tab.texts(css(".path span")) == [
    "All 8 sales",
    "Is it 1,650 sq ft or less? No, 2,500 sq ft.",
    "Is it 32 years old or newer? Yes, 12 years.",
  ]
  expect tab.texts(css(".path b")) == ["$385,000", "$610,000", "$710,000"]
  expect price(tab) == ["$710,000"] and tab.count(css(".caution")) == 0
  expect tab.is_visible("The average of 2 comparable sales, from $700,000 to $720,000.")
  expect tab.texts(css(".comparables td"))
    == ["3", "$700,000", "Mill", "2,200", "5", "4", "7", "$720,000", "Park", "2,600", "15", "5"]

  // The limbs are in the order trunk, left and its two, right and its two.
  for limb in [1, 5, 6] { expect tab.count(css(".trail:nth-of-type({limb})")) == 1 }
  expect tab.count(css(".trail")) == 3
}

test "the price follows the tree as it's grown and pruned, even while the listing is climbing" {
  tab = open_eight_sales()
  drop_listing(tab, "1200", "12", "Park")
  expect price(tab) == ["$385,000"]
  tab.click("Skip to a grown tree")
  wait(800ms)
  tab.type("Step", "6")
  expect price(tab) == ["$385,000"]
  wait(2s)
  tab.type("Step", "2")
  expect price(tab) == ["$160,000"]
  tab.click("Grow a split")
  expect price(tab) == ["$210,000"]
}

test "a second listing replaces one that's still climbing" {
  tab = open_grown_tree()
  drop_listing(tab, "2500", "12", "Park")
  wait(800ms)
  drop_listing(tab, "1000", "12", "Mill")
  wait(5s)
  expect price(tab) == ["$110,000"]
}

test "a listing that's unlike the sales gets a warning" {
  tab = open_grown_tree()
  drop_listing(tab, "400", "12", "")
  wait(5s)
  expect tab.has_text(css(".path"), "Is it in Mill? No sale here is from its neighborhood")
  expect tab.texts(css(".caution"))
    == ["Take care: this is beyond every sale that grew the tree (400 sq ft, Somewhere else)."]
}

test "a stranger isn't said to follow the larger side where there isn't one" {
  tab = open_grown_tree()
  drop_listing(tab, "1000", "12", "")
  wait(5s)
  expect tab.texts(css(".path em"))[1]
    == "No sale here is from its neighborhood, and the sides are the same size, so it follows the dearer."
}

test "whatever the sizes of the sides, a stranger's reason and its price agree with them" {
  (cheap, dear) = (each(2, 3), each(2, 3))
  tab = open_sales("900,1,4,Mill,5000\n".repeat(cheap) + "900,1,4,Park,7000\n".repeat(dear))
  tab.type("Step", "1")
  drop_listing(tab, "900", "1", "")
  wait(5s)
  expect price(tab) == [if cheap > dear { "$5,000" } else { "$7,000" }]
  expect tab.has_text(css(".path"), "the larger side") == (cheap != dear)
  expect tab.has_text(css(".path"), "the dearer") == (cheap == dear)
}

test "a form that's half filled isn't priced, and an old price is marked as old" {
  tab = open_grown_tree()
  bad_area = each("", "0", "big", "1200.5")
  drop_listing(tab, bad_area, "12", "Park")
  wait(5s)
  expect price(tab).is_empty()

  drop_listing(tab, "2500", "12", "Park")
  wait(5s)
  expect tab.count(css("form .warning")) == 0
  tab.type("Floor area (sq ft)", bad_area)
  expect tab.is_visible("You've changed the listing. Drop it in again for its price.")
}

test "a listing is kept through a look at another panel, but not for new sales" {
  tab = open_grown_tree()
  drop_listing(tab, "2500", "12", "Park")
  tab.click("Find a split")
  expect tab.count(css(".house")) == 0
  tab.click("Price a listing")
  expect tab.count(css(".house")) == 1 and tab.value("Floor area (sq ft)") == "2500"

  paste_sales(tab, "900,1,3,Fen,5000\n".repeat(2))
  expect tab.count(css(".house")) == 0 and tab.value("Neighborhood") == "Fen"
}

test "a listing keeps its neighborhood when other sales are held aside, and that's respelled" {
  tab = open_sales(eight_rows.replace("60,4,Mill", "60,4,FEN").replace("30,4,Mill", "30,4,Fen"))
  tab.type("Step", "1")
  drop_listing(tab, "2300", "12", "FEN")
  expect tab.texts(css("form option")) == ["FEN", "Mill", "Park", "Somewhere else"]

  // This holds aside the sale that's in FEN.
  tab.type("Held aside", "25")
  wait(5s)
  expect tab.texts(css("form option")) == ["Fen", "Mill", "Park", "Somewhere else"]
  expect tab.value(role(:field, "Neighborhood")) == "Fen" and tab.count(css(".warning")) == 0
  expect price(tab) == ["$640,000"]
}

test "new settings don't clear a form that's being filled in" {
  tab = open_grown_tree()
  tab.click("Price a listing")
  tab.type("Floor area (sq ft)", "1234")
  tab.type("Held aside", "25")
  expect tab.value("Floor area (sq ft)") == "1234"
}

test "a form that's being filled in is kept through a look at another panel" {
  tab = open_grown_tree()
  tab.click("Price a listing")
  tab.type("Floor area (sq ft)", "1234")
  tab.click("Find a split")
  tab.click("Price a listing")
  expect tab.value("Floor area (sq ft)") == "1234"
}

test "tracing a sale fills in the form, even if it's the listing already" {
  tab = open_grown_tree()
  for _ in 0..2 {
    tab.click("All the sales")
    tab.click("Trace sale 2")
    expect tab.value("Floor area (sq ft)") == "1000"
    tab.type("Floor area (sq ft)", "1234")
  }
}

test "extra or hidden spaces don't make another neighborhood" {
  set_time_limit(120s)
  text = """
    area,age,rooms,neighborhood,price
    1000,20,3,Old  Town,200000
    1000,20,3,old town,300000
    1000,20,3,Old\u{a0}Town,400000
    1000,20,3,OldTown,700000
    """
  tab = open_sales(text, smallest_leaf: "1")
  tab.click("Price a listing")
  expect tab.texts(css("form option")) == ["Old Town", "OldTown", "Somewhere else"]
  expect tab.attribute(css("form option:first-of-type"), "value") == "Old Town"
  tab.type("Step", "1")
  expect tab.is_visible("Fully grown")
  expect leaf_labels(tab) == ["3 sales at $300,000", "1 sale at $700,000"]
}
