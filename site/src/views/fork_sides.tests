import test_tabs { BrowserTab, css, wait }
import ../rules/samples { eight_rows }
import ../visits { open_sales }

with test_tabs

fn wards(from: Int, to: Int) -> List<Text> { List.filled_by(to - from, i => "Ward {from + i}") }

// Wards 10 to 54 are cheap, and wards 55 to 59 are dear. In each lot the prices fall as the numbers
// rise.
fn open_fifty_wards() -> BrowserTab {
  rows =
    List.filled_by(50, i => "900,1,3,Ward {i + 10},{(if i < 45 { 5_000 } else { 90_000 }) - i}")
  tab = open_sales(rows.join("\n"))
  tab.type("Step", "1")
  tab
}

fn expect_every_ward(tab: BrowserTab) {
  expect tab.texts(css(".sides b")) == ["Yes, for 45 neighborhoods", "No, for 5 neighborhoods"]
  expect tab.texts(css(".sides .yes li")) == wards(10, 55)
  expect tab.texts(css(".sides .no li")) == wards(55, 60)
}

test "a fork's search lists every neighborhood on each of its sides" {
  set_time_limit(120s)
  tab = open_fifty_wards()
  expect tab.has_text(css(".caption"), "or 42 others")
  expect_every_ward(tab)
  tab.resize(360, 740)
  expect not tab.overflows_horizontally(css("html, .sides ul"))
}

test "a listing's path opens to every neighborhood on each side of a fork" {
  set_time_limit(120s)
  tab = open_fifty_wards()
  tab.click("Price a listing")
  tab.click("Drop it in")
  wait(1s)
  tab.click("The neighborhoods on each side")
  expect_every_ward(tab)
}

test "only a fork that asks about neighborhoods lists them, and just those that reach it" {
  tab = open_sales(eight_rows.replace("50,5,Park", "50,5,Fen"))
  tab.type("Step", "1")
  expect tab.count(css(".sides")) == 0
  tab.type("Step", "3")
  expect tab.texts(css(".sides .yes li")) == ["Mill"]
    and tab.texts(css(".sides .no li")) == ["Park"]
}
