import random
import test_tabs { BrowserTab, css, open_tab, wait }
import ./rules/pasted
import ./rules/samples { eight_rows, rising_rows }
import ./rules/typed_number
import ./visits {
  drop_listing, hold_none_aside, make_up_town, open_eight_sales, open_latest, open_sales,
  paste_sales, set_market, step_forward,
}

with test_tabs

test "the example in README.md gives what it says" {
  set_time_limit(120s)
  tab = open_sales(rising_rows, smallest_leaf: "3")
  tab.type("Price as of", "2027-01")
  tab.click("From the sales")
  expect tab.texts(css(".trend")) == ["The change is 6.4% a year, from 4 sales."]
  tab.click("Grow a split")
  wait(4s)
  expect tab.is_visible("Fully grown")

  drop_listing(tab, "1050", "20", "Oak", rooms: "3")
  wait(1s)
  expect tab.texts(css(".path span"))
    == ["All 6 sales", "Is it 1,550 sq ft or less? Yes, 1,050 sq ft."]
  expect tab.texts(css(".summary strong, .terms"))
    == ["$246,085", "as of January 2027, at 6.4% a year"]
  expect tab.texts(css(".comparables td:nth-child(1)")) == ["1", "2", "3"]
  expect tab.texts(css(".comparables td:nth-child(4)")) == ["$225,600", "$227,696", "$284,960"]
}

test "the tree grows a leaf at a time, and every sale stays in it" {
  tab = open_tab("/")
  expect tab.count(css(".leaf")) == 1 and tab.is_disabled("Step back")
  step_forward(tab, 2)
  expect tab.count(css(".leaf")) == 3 and tab.count(css(".fork")) == 2
  expect tab.count(css(".dot")) == 150
  tab.click("Step back")
  expect tab.count(css(".leaf")) == 2
}

// Nearly every area differs, and so do a thousand neighborhoods, which is the most work to search.
fn largest_paste() -> Text {
  var rng = random.new(1), text = ""
  for _ in 0..pasted.most_sales {
    (area, ward) = (rng.between(400, 9_000), rng.below(1_000))
    price = area * 100_000 + ward * 50_000 + rng.below(40_000_000)
    text.add("{area},{rng.below(150)},{rng.below(12)},Ward {ward},{price}\n")
  }

  text
}

test "the most sales that can be pasted grow the deepest tree" {
  set_time_limit(180s)
  tab = open_tab("/")
  tab.type("Most questions", "7")
  paste_sales(tab, largest_paste())
  expect tab.is_visible("7,500 used for growing")
  tab.click("Grow a split")
  wait(4s)
  expect tab.count(css(".leaf")) == 2
  tab.type("Step", "127")
  expect tab.count(css(".leaf")) == 128
  tab.click("All the sales")
  expect tab.has_text(css(".bench"), "1–10 of 10,000")
}

// Over three years, prices rise by 6% a year of what they were in the middle of the older half.
fn largest_dated_paste() -> Text {
  rows = List.filled_by(pasted.most_sales, i => {
    (ward, month, area) = (i % 1_000, i / 1_000 * 4, 400 + i % 1_000 * 8)
    price = area * (1_000 + 5 * (month - 8))
    "{2024 + month / 12}-{month % 12 + 1}-15,{area},{i % 150},{i % 12},Ward {ward},{price}"
  })

  "date,area,age,rooms,neighborhood,price\n{rows.join("\n")}"
}

test "the most sales that can be pasted show their market change" {
  set_time_limit(180s)
  tab = open_tab("/")
  hold_none_aside(tab)
  paste_sales(tab, largest_dated_paste())
  tab.click("From the sales")
  expect tab.texts(css(".trend")) == ["The change is 6% a year, from 10,000 sales."]
}

// A table that's too wide scrolls inside this, which the page's own width doesn't show.
const table_box = ".bench :has(> table)"

test "every panel fits a phone" {
  set_time_limit(120s)
  tab = open_tab("/")
  tab.resize(360, 740)
  tab.type("Step", "25")
  expect not tab.overflows_horizontally(css("html"))
  tab.click("All the sales")
  expect not tab.overflows_horizontally(css("html"))
  tab.click("Trace sale 1")
  wait(5s)
  expect tab.count(css(".comparables")) == 1 and not tab.overflows_horizontally(css("html"))
  expect not tab.overflows_horizontally(css(table_box))
}

// The narrowest of these widths has the tree beside the errors, and the listing gets a third column
// at 1,153.
fn parts_cut_off(tab: BrowserTab, parts: [Str]) -> List<Text> {
  var found = List<Text>()
  for width in [993, 1_024, 1_152, 1_153, 1_280, 1_366, 1_440, 1_920] {
    tab.resize(width, 720)
    for part in ["html", ".masthead", ".controls", ".errors", ".bench"] + parts {
      if tab.overflows_horizontally(css(part)) { found.push("{part} at {width}") }
    }
  }

  found
}

fn expect_panels_to_fit(tab: BrowserTab) {
  expect parts_cut_off(tab, [".feature", ".readout"]) == []
  tab.click("All the sales")
  expect parts_cut_off(tab, [table_box]) == []
  tab.click("Price a listing")
  tab.click("Drop it in")
  wait(6s)
  expect parts_cut_off(tab, [".path", table_box, ".pages"]) == []
}

test "every panel fits a laptop" {
  set_time_limit(180s)
  tab = open_tab("/")
  tab.type("Step", "12")
  expect_panels_to_fit(tab)
}

test "every panel fits a laptop, with long names and large numbers" {
  set_time_limit(180s)
  tab = open_tab("/")
  rows = List.filled_by(
    40,
    i => "{12_000 + i},120,14,Upper East Side and Carnegie Hill {i % 2},{25_000_000 + i % 2 * 9_000_000}",
  )
  paste_sales(tab, rows.join("\n"))
  tab.type("Step", "1")
  expect_panels_to_fit(tab)
}

test "every panel fits a laptop and a phone, with dates, long addresses and large numbers" {
  set_time_limit(180s)
  tab = open_tab("/")
  rows = List.filled_by(40, i => {
    "{12_000 + i},120,14,Upper East Side and Carnegie Hill {i % 2},{25_000_000 + i % 2 * 9_000_000},"
      + "5/{i % 9 + 20}/2020,{1_000 + i} Martin Luther King Jr Boulevard Apt 12B"
  })

  paste_sales(tab, "area,age,rooms,zip,price,date,address\n{rows.join("\n")}")
  set_market(tab, "30")
  tab.type("Step", "1")
  expect parts_cut_off(tab, [".dated"]) == []
  expect_panels_to_fit(tab)

  tab.resize(360, 740)
  for panel in ["Price a listing", "All the sales", "Find a split"] {
    tab.click(panel)
    expect not tab.overflows_horizontally(css("html, {table_box}"))
  }
}

test "no session of random clicks and typing makes the page panic" {
  set_time_limit(180s)
  tab = open_eight_sales()
  tab.set_frame_rate(4)
  tab.run_random_steps(120)
}

test "a click still lands when leaving a setting takes the tree away" {
  set_time_limit(120s)
  tab = open_eight_sales()
  tab.type("Smallest leaf", "9")
  tab.scroll_by(css("h1"), 0.0, 22.0)
  wait(500ms)
  expect tab.bounding_box("Change the sales").y < 5.0
  tab.click("Change the sales")
  expect tab.count(css(".empty")) == 1 and tab.is_visible("Past sales")
}

test "no random session with dated sales makes the page panic" {
  set_time_limit(180s)
  tab = open_latest("6")
  if each(false, true) { tab.click("From the sales") }
  tab.set_frame_rate(4)
  tab.run_random_steps(120)
}

test "at any size of price, the labels on a chart's lines go up evenly, as the lines do" {
  set_time_limit(180s)
  tab = open_tab("/")
  hold_none_aside(tab)
  for low in [400, 9_850, 400_250, 999_000, 2_504_000] {
    // The split is worth `rise`, and `noise` is left over, which keeps the errors close together.
    for (rise, noise) in [
      (0, 0), (30, 0), (600, 0), (21_000, 0), (9_000, 50_000), (90_000, 2_400_000),
    ] {
      rows = [(900, low), (900, low + noise), (950, low + rise), (950, low + rise + noise)]
      paste_sales(tab, rows.map(((area, price)) => "{area},1,3,Mill,{price}").join("\n"))
      for chart in [".area", ".errors"] {
        labels = tab.texts(css("{chart} .grid + .tick"))
        amounts =
          labels.map(label => (typed_number.read(label) else panic("it's an amount")).round())
        gaps = List.filled_by(amounts.size - 1, i => amounts[i + 1] - amounts[i])
        expect gaps.all(gap => gap > 0.0 and gap == gaps[0])
      }
    }
  }
}

type Detour = panel | step | settings | town | reload | paste_elsewhere | town_elsewhere

test "her own sales last until she replaces them, and what she's typing lasts until a reload" {
  set_time_limit(180s)
  (tab, other_tab) = (open_eight_sales(), open_tab("/"))
  var saved: Text = eight_rows, typed: Text? = each(none, some("900,1,3,Fen,5"))
  if typed is some(text) {
    tab.click("Change the sales")
    tab.type("Your sales", text)
    tab.click("Cancel")
  }

  tab.click("Price a listing")
  tab.type("Floor area (sq ft)", "1234")

  // The listing is for these sales, so it goes when they do.
  var has_listing = true
  for detour in [Detour.all[each(0..Detour.all.size)], each(Detour.town, Detour.reload)] {
    match detour {
      :panel => tab.click("All the sales")
      :step => tab.type("Step", "2")
      :settings => other_tab.type("Held aside", "25")
      :town => make_up_town(tab)
      :town_elsewhere => make_up_town(other_tab)
      :reload => {
        tab.reload()
        typed = none
      }
      :paste_elsewhere => {
        saved = "900,1,3,Mill,5000\n950,2,4,Park,7000"
        paste_sales(other_tab, saved)
      }
    }

    has_listing = has_listing and detour is :panel | :step | :settings
    tab.click("Price a listing")
    expect (tab.value("Floor area (sq ft)") == "1234") == has_listing
    tab.click("Change the sales")
    expect tab.value("Your sales") == (typed else saved)
    tab.click("Cancel")
  }
}
