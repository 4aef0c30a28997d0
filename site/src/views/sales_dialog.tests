import random { Rng }
import test_tabs { BrowserTab, css, open_tab, wait }
import ../rules/pasted
import ../rules/sale { Sale }
import ../rules/samples { eight_rows, elm_rows, half_dated_rows }
import ../visits {
  ask_to_forget, hold_none_aside, leaf_labels, leaf_prices, open_dated, open_eight_sales,
  open_sales, paste_sales, rewrite_saved,
}

with test_tabs

fn open_with(text: Str) -> BrowserTab {
  tab = open_tab("/")
  tab.click("Change the sales")
  tab.paste("Your sales", text)
  tab
}

test "bad rows are listed, and a paste that's canceled is kept but not used" {
  tab = open_tab("/")
  tab.click("Change the sales")
  expect tab.is_disabled("Use these sales")
  tab.type("Your sales", "900.5,1,3,Mill,5000\n" + "900,1,3,Mill,\n".repeat(7))
  expect tab.texts(css(".report p"))
    == ["Found 1 sale. In 1, a fraction is rounded to a whole number. 7 rows will be left out:"]
  expect tab.texts(css(".report li")) == List.filled_by(7, i => "Line {i + 2}: It has no price.")

  tab.press("escape")
  expect tab.count(css(".dot")) == 150
  tab.click("Change the sales")
  expect not tab.is_disabled("Use 1 sale")
  tab.type("Your sales", "area,age,rooms,price\n900,1,3,5000")
  expect tab.is_visible("The first row has no column called “neighborhood”.")
  expect tab.is_disabled("Use these sales")
}

test "sales that are pasted in another tab don't replace what she's typing" {
  (first, second) = (open_tab("/"), open_tab("/"))
  first.click("Change the sales")
  first.type("Your sales", "900,1,3,Fen,5000")
  paste_sales(second, eight_rows)
  expect first.value("Your sales") == "900,1,3,Fen,5000"
}

test "a file can be dropped, unless it isn't text" {
  set_time_limit(120s)
  tab = open_tab("/")
  tab.add_file("sales.csv", "text/csv", eight_rows.bytes)
  tab.add_file("sales.xlsx", "application/zip", [0xff, 0xfe, 0x80])
  tab.click("Change the sales")
  tab.drop_files("Your sales", ["sales.xlsx"])
  expect tab.has_text(css(".report"), "isn't plain text")
  tab.drop_files("Your sales", ["sales.csv"])
  expect tab.texts(css(".report p")) == ["Found 8 sales."]
}

test "a spreadsheet's CSV file gives all its sales, whether it's pasted or opened" {
  text = "\u{feff}\"Sq Ft\",Age,Beds,Neighborhood,Sale Price,$/SqFt\r\n"
    + "1450,32,3,Old Town,\"$412,000\",284\r\n2100,8,4,Lakeside,\"$790,000\",376\r\n"
  tab = open_tab("/")
  tab.add_file("sales.csv", "text/csv", text.bytes)
  tab.click("Change the sales")
  if each(true, false) {
    tab.paste("Your sales", text)
  } else {
    tab.type(css("input[type=file]"), "sales.csv")
  }

  expect tab.texts(css(".report p")) == ["Found 2 sales."]
  tab.click("Use 2 sales")
  hold_none_aside(tab)
  expect leaf_prices(tab) == ["$601k"]
}

test "undo can't bring forgotten sales back into the text box" {
  set_time_limit(120s)
  tab = open_eight_sales()
  tab.click("Change the sales")

  // This moves the test to Chromium, which has an undo history.
  _ = tab.bounding_box("Your sales")
  for key in ["ctrl+a", "backspace", "ctrl+z"] { tab.press(key) }
  expect tab.value("Your sales") == eight_rows

  for key in ["ctrl+a", "backspace"] { tab.press(key) }
  ask_to_forget(tab, "Forget them")
  for _ in 0..3 {
    tab.press("ctrl+z")
    expect tab.value("Your sales") == ""
  }
}

test "every row that's left out is listed, with no word of quotes between tabs" {
  text = "area age rooms neighborhood price\n1450 12 5 Oak 412000\n1500 12 5 Oak 420000 extra\n"
    + "1600 12 5 Oak\n".repeat(11)
  tab = open_with(text.replace(" ", "\t"))
  expect tab.texts(css(".report p")) == ["Found 1 sale. 12 rows will be left out:"]
  expect tab.texts(css(".report li"))
    == ["Line 3: It has 6 cells, and should have 5."]
      + List.filled_by(11, i => "Line {i + 4}: It has no price.")
}

// Scrolls a list from its top to its end, and gives each row that was ever in it.
fn read_through(tab: BrowserTab, list: Str) -> List<Text> {
  var seen = Set<Text>()
  for _ in 0..20 {
    for row in tab.texts(css("{list} li")) { seen.add(row) }
    tab.scroll_by(css(list), 0.0, 200.0)
    wait(50ms)
  }

  seen.keys()
}

test "however many rows are left out, scrolling comes to each of them" {
  set_time_limit(120s)
  count = each(1, 6, 150)
  tab = open_with("900,1,3,Mill,5000\n" + "900,1,3,Mill,\n".repeat(count))
  expect read_through(tab, ".report ul")
    == List.filled_by(count, i => "Line {i + 2}: It has no price.")
}

fn expect_buttons_in_view(tab: BrowserTab) {
  for (width, height) in [(360, 640), (740, 360), (1_280, 600), (1_280, 800)] {
    tab.resize(width, height)
    frame = tab.bounding_box(css(".sales-dialog"))
    expect frame.y >= 0.0 and frame.y + frame.height <= F64(height)
    for button in tab.bounding_boxes(css(".sales-dialog footer > *")) {
      expect button.y >= frame.y and button.y + button.height <= frame.y + frame.height
    }

    expect not tab.overflows_horizontally(css(".sales-dialog, .report, .report ul, .headers"))
  }
}

// A list that drew all its rows would make each key that she types slow.
fn last_of_long_list(tab: BrowserTab, list: Str) -> Text? {
  expect tab.count(css("{list} li")) < 200
  tab.press_in(css(list), "end")
  wait(1s)
  tab.texts(css("{list} li")).last()
}

test "with 10,000 rows left out, the last can be reached and the buttons stay in view" {
  set_time_limit(180s)
  tab = open_with("900,1,3,Mill,5000\n" + "900,1,3,Mill,\n".repeat(10_000))
  expect_buttons_in_view(tab)
  expect last_of_long_list(tab, ".report ul") == "Line 10001: It has no price."
}

test "repeated rows are pointed out, and still count" {
  tab = open_with(elm_rows)
  expect tab.texts(css(".report p")) == [
    "Found 4 sales.",
    "2 rows are repeats. They'll count as sales, and can make the held-aside error look too low:",
  ]
  expect tab.texts(css(".report li")) == ["Line 4 repeats line 2.", "Line 5 repeats line 2."]
  tab.click("Use 4 sales")
  expect tab.is_visible("How a listing gets its suggested price, from your 4 sales.")
}

test "one repeat is pointed out too, and with none there's no word of them" {
  tab = open_with("900,1,3,Mill,5000\n900,1,3,Mill,5000")
  expect tab.texts(css(".report p"))[1..] == [
    "1 row is a repeat. It will count as a sale, and can make the held-aside error look too low:",
  ]
  tab.type("Your sales", "900,1,3,Mill,5000\n900,1,3,Mill,$5000")
  expect tab.texts(css(".report > *")) == [assumed_order, "Found 2 sales."]
}

// These differ in just one cell, in how a number is written, or in where a cell ends. The last has
// no price, so it isn't a sale.
const near_rows = [
  ["1", "Elm", "900", "1", "3", "Oak", "5000", ""],
  ["2", "Elm", "900", "1", "3", "Oak", "5000", ""],
  ["", "1Elm", "900", "1", "3", "Oak", "5000", ""],
  ["1", "Elm", "900", "1", "3", "oak", "5000", ""],
  ["1", "Elm", "900", "1", "3", "Oak", "5k", ""],
  ["1", "Elm", "900", "1", "3", "Oak", "5000", "as is"],
  ["1", "Elm", "900", "1", "3", "Oak", "", ""],
]

test "however they're quoted or spaced, just the sales with an earlier row's cells are repeats" {
  set_time_limit(120s)
  separator = each(",", "\t")
  var rng = random.new(1)
  tab = open_with(" ")
  for _ in 0..15 {
    var lines: List<Text> = ["no,street,area,age,rooms,zip,price,notes".replace(",", separator)]
    var picks = List<Int>(), expected = List<Text>()
    for line in 2..14 {
      pick = rng.below(near_rows.size)
      if picks.find(pick) is some(first) and pick != near_rows.size - 1 {
        expected.push("Line {line} repeats line {first + 2}.")
      }

      var cells = near_rows[pick].map(cell => {
        ["{cell}", " {cell} ", "\"{cell}\"", " \" {cell}\""][rng.below(4)]
      })

      // Some programs leave off the empty cells at the end of a row.
      if near_rows[pick][7] == "" and rng.below(2) == 0 { cells.truncate(7) }
      lines.push(cells.join(separator))
      picks.push(pick)
    }

    tab.press_in("Your sales", "ctrl+a")
    tab.paste("Your sales", lines.join("\n"))
    expect tab.texts(css(".repeats li")) == expected
    expect tab.is_enabled("Use {picks.count(pick => pick != near_rows.size - 1)} sales")
  }
}

test "scrolling comes to each repeat" {
  set_time_limit(120s)
  tab = open_with("900,1,3,Mill,5000\n".repeat(151))
  expect read_through(tab, ".repeats") == List.filled_by(150, i => "Line {i + 2} repeats line 1.")
}

test "with the most repeats, and as many rows left out, both lists can be read to their ends" {
  set_time_limit(180s)
  tab = open_with("900,1,3,Mill,5000\n900,1,3,Mill,\n".repeat(10_000))
  expect_buttons_in_view(tab)
  expect last_of_long_list(tab, ".report .danger") == "Line 20000: It has no price."
  expect last_of_long_list(tab, ".repeats") == "Line 19999 repeats line 1."
  expect tab.is_enabled("Use 10,000 sales")
}

test "the dialog says which column is the date, and lists the sales that are undated" {
  tab = open_with(half_dated_rows)
  expect tab.texts(css(".report p")) == [
    "Found 4 sales. The date column is “Sale Date”, and not “Date”.",
    "2 sales are undated, and will keep their prices. A date should be a real day from 1971 to 2068, such as 2026-03-04, 3/4/2026 or 3/4/26:",
  ]
  expect tab.texts(css(".undated li")) == ["Line 4 is undated.", "Line 5 is undated."]
}

test "with the most undated sales, the last can be reached and the buttons stay in view" {
  set_time_limit(180s)
  tab = open_with("area,age,rooms,zip,price,date\n" + "900,1,3,Mill,5000,x\n1\n".repeat(10_000))
  expect_buttons_in_view(tab)
  expect last_of_long_list(tab, ".undated") == "Line 20000 is undated."
}

test "the analyst is told when more than one column could be the price" {
  tab = open_tab("/")
  tab.click("Change the sales")
  tab.type("Your sales", "area,age,rooms,zip,Price,Sold for\n900,1,3,Mill,5500,5000")
  expect tab.texts(css(".report p"))
    == ["Found 1 sale. The price column is “Sold for”, and not “Price”."]
  tab.type("Your sales", "area,age,rooms,zip,Price (asked),Price (paid)\n900,1,3,Mill,5500,5000")
  expect tab.has_text(css(".report"), "Both “Price (asked)” and “Price (paid)” could be the price.")
  expect tab.is_disabled("Use these sales")
}

test "sales in another unit can't be used, and if they were saved their text is kept" {
  tab = open_eight_sales()
  in_millions = eight_rows.replace("price", "Price ($M)")
  if each(true, false) {
    tab.click("Change the sales")
    tab.type("Your sales", in_millions)
  } else {
    rewrite_saved(tab, "price", "Price ($M)")
    tab.reload()
    expect tab.count(css(".leaf")) == 0
    tab.click("Change the sales")
  }

  expect tab.texts(css(".report p")) == [
    "The header “Price ($M)” on line 1 may give another unit, but the price has to be in dollars. Rename the column once its numbers are in dollars.",
  ]
  expect tab.value("Your sales") == in_millions and tab.is_disabled("Use these sales")
}

const service_rows = """
  Area,Total SqFt,Age,Beds,Subdivision,Price,Sales Price,Closing Date
  12,1000,20,3,Oak,250000,200000,2026-01-15
  14,2000,35,4,Elm,450000,400000,2026-07-15
  """

// What the dialog says of the columns, as in "Rooms: “Beds”".
fn columns_named(tab: BrowserTab) -> List<Text> {
  (things, headers) = (tab.texts(css(".headers dt")), tab.texts(css(".headers dd")))
  List.filled_by(things.size, i => "{things[i]}: {headers[i]}")
}

test "a listing service's names for the price, the date and the floor area are known" {
  set_time_limit(120s)
  (price, date) = each(
    ("Sales Price", "Closing Date"),
    ("Closing Price", "Closing Date"),
    ("Closed Price", "Closed Date"),
  )
  tab = open_dated(
    service_rows.replace("Sales Price", price).replace("Closing Date", date),
    "6",
    smallest_leaf: "1",
  )
  expect leaf_labels(tab) == ["1 sale at $212,000", "1 sale at $412,000"]
  expect tab.is_visible("Is it 1,500 sq ft or less?")
}

test "the dialog names the header that each thing is read from, and those that aren't used" {
  expect columns_named(open_with(service_rows)) == [
    "Floor area: “Total SqFt”", "Age: “Age”", "Rooms: “Beds”", "Neighborhood: “Subdivision”",
    "Price: “Sales Price”", "Date: “Closing Date”", "Not used: “Area”, “Price”",
  ]
}

test "a price under a name that isn't known shows as not used" {
  set_time_limit(120s)
  tab = open_dated(service_rows.replace("Sales Price", "Final"), "6", smallest_leaf: "1")
  expect leaf_labels(tab) == ["1 sale at $265,000", "1 sale at $463,500"]
  tab.click("Change the sales")
  expect columns_named(tab)[4..]
    == ["Price: “Price”", "Date: “Closing Date”", "Not used: “Area”, “Final”"]
}

test "every row that can be read is a sale, even a $1 transfer, an active listing or a total" {
  text = [
    "area,age,rooms,neighborhood,price,status",
    "1000,20,3,Oak,200000,Sold",
    "1000,20,3,Oak,1,Sold",
    `1200,20,3,"""",300000,Active`,
    "3200,60,9,Total,500001,",
  ].join("\n")
  tab = open_sales(text, smallest_leaf: "4")
  expect leaf_labels(tab) == ["4 sales at $250,001"]
  tab.click("Price a listing")
  expect tab.texts(css("form option")) == ["\"", "Oak", "Total", "Somewhere else"]

  tab.click("Change the sales")
  expect tab.texts(css(".report p")) == ["Found 4 sales."]
  expect columns_named(tab).last() == "Not used: “status”"
}

fn headers_named(tab: BrowserTab) -> List<Text> { tab.texts(css(".header .line")) }

fn header_on(line: Int) -> Text { "Columns, by the header on line {line}" }

test "a later header with fewer than three known names is only a row that's left out" {
  tab = open_with("""
    area,age,rooms,neighborhood,price
    1000,20,3,Oak,200000
    GLA,BR,Age,Ward,Final
    2000,4,35,Elm,400000
    """)
  expect headers_named(tab) == [header_on(1)]
  expect tab.texts(css(".report li"))
    == ["Line 3: Its floor area, “GLA”, can't be read as a number."]

  tab.click("Use 2 sales")
  hold_none_aside(tab)
  tab.click("All the sales")
  expect tab.texts(css(".sales tbody tr:nth-child(2) td"))[..5] == ["2", "Elm", "2,000", "4", "35"]
}

test "a later header may have two prices, and the second is listed as not used" {
  tab = open_with("""
    area,age,rooms,neighborhood,price,notes
    1000,20,3,Oak,200000,
    area,age,rooms,neighborhood,price,price
    2000,35,4,Elm,400000,450000
    """)
  expect headers_named(tab) == [header_on(1), header_on(3)]
  expect tab.texts(css(".unused dd")) == ["“notes”", "“price”"]
  expect tab.texts(css(".report p")) == ["Found 2 sales. 1 row will be left out:"]

  tab.click("Use 2 sales")
  hold_none_aside(tab)
  tab.click("All the sales")
  expect tab.texts(css(".sales td:nth-child(6)")) == ["$200,000", "$400,000"]
}

test "a date column that only a later header has dates just the sales under it" {
  set_time_limit(120s)
  text = """
    area,age,rooms,neighborhood,price,notes
    1000,20,3,Oak,200000,2026-01-15
    area,age,rooms,neighborhood,price,Close Date
    2000,20,3,Oak,400000,2026-01-15
    """
  tab = open_dated(text, "6", smallest_leaf: "1")
  expect leaf_labels(tab) == ["1 sale at $200,000", "1 sale at $424,000"]

  tab.click("Change the sales")
  expect headers_named(tab) == [header_on(1), header_on(3)]
  named = columns_named(tab)
  expect named[5] == "Not used: “notes”" and named[11..] == ["Date: “Close Date”"]
  expect tab.texts(css(".undated li")) == ["Line 2 is undated."]
}

const assumed_order = "The first row isn't a header, so the order is taken to be floor area, age, rooms, neighborhood and price."

test "with no header, the dialog gives the order that it assumes" {
  tab = open_with("1000,20,3,Oak,200000")
  expect tab.texts(css(".headers")) == [assumed_order] and tab.is_enabled("Use 1 sale")
}

test "under a title, the dialog gives the order that it assumes and the header that agrees with it" {
  tab = open_with("Sales in,2026\nSq Ft,Age,Beds,Zip,Sales Price\n1000,20,3,Oak,200000")
  expect tab.has_text(css(".headers"), assumed_order)
  expect headers_named(tab) == [header_on(2)]
  expect columns_named(tab) == [
    "Floor area: “Sq Ft”",
    "Age: “Age”",
    "Rooms: “Beds”",
    "Neighborhood: “Zip”",
    "Price: “Sales Price”",
  ]
}

test "with a header for each of the most sales, the last can be reached and the buttons stay in view" {
  set_time_limit(180s)
  tables = List.filled_by(10_000, i => "area,age,rooms,zip,price,Note {i}\n900,1,3,Mill,{i + 1}")
  tab = open_with(tables.join("\n"))
  expect_buttons_in_view(tab)
  expect tab.count(css(".header")) < 200
  tab.press_in(css(".headers"), "end")
  wait(1s)
  expect columns_named(tab).last() == "Not used: “Note 9999”"
}

// Headers that an export may have for each thing. The page needn't know the last of each.
table Thing    | label: Str     | headers: Str {
  area         | "Floor area"   | "Area,Size,Sq Ft,Total SqFt,GLA"
  age          | "Age"          | "Age,House age,Effective age"
  rooms        | "Rooms"        | "Beds,Rooms,BR"
  neighborhood | "Neighborhood" | "Zip,Subdivision,Ward"
  price        | "Price"        | "Price,Sold for,Sales Price,Closed Price,$/SqFt"
  date         | "Date"         | "Date,Sale date,Closing Date,COE"
  address      | "Address"      | "Address,Street address,Street"
  built        | "Year built"   | "Built,Year built,YB"
}

fn drawn_columns(has_age: Bool, edit rng: Rng) -> List<(Thing, Text)> {
  var columns = List<(Thing, Text)>()
  for thing in Thing.all {
    if thing is :age and not has_age { continue }

    is_needed = if thing is :date | :built { not has_age } else { thing is not :address }
    for i, header in thing.headers.split(',').list() {
      if (i == 0 and is_needed) or rng.below(2) == 0 { columns.push((thing, header)) }
    }
  }

  rng.shuffle(edit columns)
  columns
}

// No two columns have the same cell, so a sale shows which ones it was read from.
fn cell_at(at: Int, thing: Thing) -> Text {
  match thing {
    :date => "2026-01-{(at + 1).zero_pad(2)}"
    :built => "{1_950 + at}"
    else => "{at + 1}"
  }
}

fn cell_behind(sold: Sale, thing: Thing, has_age: Bool) -> Text? {
  match thing {
    :area => "{sold.home.area}"
    :age => if has_age { "{sold.home.age}" } else { none }
    :rooms => "{sold.home.rooms}"
    :neighborhood => sold.home.neighborhood
    :price => "{sold.price}"
    :date => sold.date.map(date => "{date}")
    :address => if sold.address.is_empty() { none } else { sold.address }
    :built => if has_age { none } else { "{2_026 - sold.home.age}" }
  }
}

// This works back from a sale to its columns, and doesn't ask which of them should have won.
fn columns_behind(sold: Sale, columns: [(Thing, Text)], has_age: Bool) -> List<Text> {
  var named = List<Text>(), unused = columns.map(column => "“{column.1}”")
  cells = List.filled_by(columns.size, at => cell_at(at, columns[at].0))
  for thing in Thing.all {
    cell = cell_behind(sold, thing, has_age) else continue
    header = "“{columns[cells.find(cell) else panic("it's from some column")].1}”"
    named.push("{thing.label}: {header}")
    unused.retain(other => other != header)
  }

  named + ["Not used: {unused.join(", ")}"]
}

test "under any headers, the dialog names just the columns that each sale is read from" {
  set_time_limit(120s)
  (separator, has_age) = (each(",", "\t"), each(true, false))
  var rng = random.new(1)
  tab = open_with(" ")
  for _ in 0..10 {
    first = drawn_columns(has_age, edit rng) + [(Thing.address, "Notes")]

    // The second table has other names for some things, and its last column is its address.
    second = first[..first.size - 1].map(((thing, header)) => {
      (
        thing,
        if thing is :address { "Old {header}" } else { header.replace("Sale date", "Close date") },
      )
    }) + [(Thing.address, "Address")]

    text = [first, second]
      .flat_map(columns => [
        columns.map(column => column.1).join(separator),
        List.filled_by(columns.size, at => cell_at(at, columns[at].0)).join(separator),
      ])
      .join("\n")

    tab.press_in("Your sales", "ctrl+a")
    tab.paste("Your sales", text)
    sales = pasted.read(text).sales
    named = columns_behind(sales[0], first, has_age) + columns_behind(sales[1], second, has_age)
    expect columns_named(tab) == named

    // Nor does any sentence speak of a column that isn't read.
    for thing in Thing.all {
      if tab.has_text(css(".report"), "The {thing.label.lower_ascii()} column is") {
        expect named.any(said => said.starts_with("{thing.label}:"))
      }
    }
  }
}
