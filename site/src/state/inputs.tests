import test_tabs { BrowserTab, TabStorageArea, css, open_tab, wait }
import ../rules/samples { eight_rows, elm_rows }
import ../visits {
  hold_none_aside, leaf_prices, open_eight_sales, paste_sales, rewrite_saved, set_smallest_leaf,
  step_forward,
}

with test_tabs

test "pasted sales grow their own tree, and are still there after a reload" {
  tab = open_eight_sales()
  tab.reload()
  expect tab.is_visible("How a listing gets its suggested price, from your 8 sales.")
  expect leaf_prices(tab) == ["$385k"]
  step_forward(tab, 3)
  expect tab.texts(css(".fork text")) == ["≤ 1,650 sq ft", "Mill", "≤ 32 years"]
  expect leaf_prices(tab) == ["$110k", "$210k", "$710k", "$510k"]
  tab.click("Change the sales")
  expect tab.value("Your sales") == eight_rows
}

test "bad rows are listed, and a paste that's canceled is kept but not used" {
  tab = open_tab("/")
  tab.click("Change the sales")
  expect tab.is_disabled("Use these sales")
  tab.type("Your sales", "900.5,1,3,Mill,5000\n" + "900,1,3,Mill,\n".repeat(7))
  expect tab.texts(css(".report p"))
    == ["Found 1 sale. In 1, a fraction is rounded to a whole number. 7 rows will be left out:"]
  expect tab.texts(css(".report li")) == List.filled_by(7, i => "Line {i + 2}: It has no price.")

  tab.press("escape")
  expect tab.count(css(".dot")) == 150
  tab.click("Change the sales")
  expect not tab.is_disabled("Use 1 sale")
  tab.type("Your sales", "area,age,rooms,price\n900,1,3,5000")
  expect tab.is_visible("The first row has no column called “neighborhood”.")
  expect tab.is_disabled("Use these sales")
}

test "the analyst is told when more than one column could be the price" {
  tab = open_tab("/")
  tab.click("Change the sales")
  tab.type("Your sales", "area,age,rooms,zip,Price,Sold for\n900,1,3,Mill,5500,5000")
  expect tab.texts(css(".report p"))
    == ["Found 1 sale. The price column is “Sold for”, and not “Price”."]
  tab.type("Your sales", "area,age,rooms,zip,Price (asked),Price (paid)\n900,1,3,Mill,5500,5000")
  expect tab.has_text(css(".report"), "Both “Price (asked)” and “Price (paid)” could be the price.")
  expect tab.is_disabled("Use these sales")
}

test "a saved paste that's now refused is kept, with the reason" {
  tab = open_eight_sales()
  rewrite_saved(tab, "neighborhood,price", "zip,price,price")
  tab.reload()
  expect tab.has_text(css(".empty"), "The sales that were saved can't be read.")
  tab.click("Change the sales")
  expect tab.has_text(css(".report"), "Both “price” and “price” could be the price.")
}

test "sales in another unit can't be used, and if they were saved their text is kept" {
  tab = open_eight_sales()
  in_millions = eight_rows.replace("price", "Price ($M)")
  if each(true, false) {
    tab.click("Change the sales")
    tab.type("Your sales", in_millions)
  } else {
    rewrite_saved(tab, "price", "Price ($M)")
    tab.reload()
    expect tab.count(css(".leaf")) == 0
    tab.click("Change the sales")
  }

  expect tab.texts(css(".report p")) == [
    "The header “Price ($M)” on line 1 may give another unit, but the price has to be in dollars. Rename the column once its numbers are in dollars.",
  ]
  expect tab.value("Your sales") == in_millions and tab.is_disabled("Use these sales")
}

test "a file can be dropped, unless it isn't text" {
  set_time_limit(120s)
  tab = open_tab("/")
  tab.add_file("sales.csv", "text/csv", eight_rows.bytes)
  tab.add_file("sales.xlsx", "application/zip", [0xff, 0xfe, 0x80])
  tab.click("Change the sales")
  tab.drop_files("Your sales", ["sales.xlsx"])
  expect tab.has_text(css(".report"), "isn't plain text")
  tab.drop_files("Your sales", ["sales.csv"])
  expect tab.texts(css(".report p")) == ["Found 8 sales."]
}

test "a spreadsheet's CSV file gives all its sales, whether it's pasted or opened" {
  text = "\u{feff}\"Sq Ft\",Age,Beds,Neighborhood,Sale Price,$/SqFt\r\n"
    + "1450,32,3,Old Town,\"$412,000\",284\r\n2100,8,4,Lakeside,\"$790,000\",376\r\n"
  tab = open_tab("/")
  tab.add_file("sales.csv", "text/csv", text.bytes)
  tab.click("Change the sales")
  if each(true, false) {
    tab.paste("Your sales", text)
  } else {
    tab.type(css("input[type=file]"), "sales.csv")
  }

  expect tab.texts(css(".report p")) == ["Found 2 sales."]
  tab.click("Use 2 sales")
  hold_none_aside(tab)
  expect leaf_prices(tab) == ["$601k"]
}

test "new settings regrow a tree that had started, and new sales start over" {
  tab = open_eight_sales()
  step_forward(tab, 1)
  set_smallest_leaf(tab, "1")
  expect leaf_prices(tab).size == 8
  tab.type("Most questions", "1")
  expect leaf_prices(tab) == ["$160k", "$610k"]

  visits.make_up_town(tab)
  expect leaf_prices(tab).size == 1 and tab.count(css(".dot")) == 200
}

test "a smallest leaf that makes no sense is turned down, and one that's too large is explained" {
  tab = open_eight_sales()
  set_smallest_leaf(tab, each("0", "-3", "2.5", ""))
  step_forward(tab, 3)
  expect leaf_prices(tab).size == 4

  set_smallest_leaf(tab, "9")
  expect tab.has_text(css(".empty"), "The smallest leaf needs 9 sales that aren't held aside.")
  set_smallest_leaf(tab, "8")
  expect leaf_prices(tab) == ["$385k"] and tab.is_disabled(css(".next"))
}

test "holding other sales aside changes the tree, and not how many it has" {
  tab = open_tab("/")
  step_forward(tab, 1)
  tab.type("Most questions", "2")
  before = leaf_prices(tab)
  tab.click("Hold other sales aside")
  expect leaf_prices(tab) != before and tab.count(css(".dot")) == 150
}

test "sales that are pasted in another tab start this one over" {
  (first, second) = (open_tab("/"), open_tab("/"))
  step_forward(first, 5)
  paste_sales(second, eight_rows)
  expect leaf_prices(first).size == 1 and first.count(css(".dot")) == 6
}

test "her own sales are still there after a made-up town and a reload" {
  tab = open_eight_sales()
  visits.make_up_town(tab)
  tab.reload()
  expect tab.is_visible("How a listing gets its suggested price, from 200 made-up sales.")
  tab.click("Change the sales")
  expect tab.value("Your sales") == eight_rows
  tab.click("Use 8 sales")
  expect leaf_prices(tab) == ["$385k"]
}

test "sales that are pasted in another tab don't replace what she's typing" {
  (first, second) = (open_tab("/"), open_tab("/"))
  first.click("Change the sales")
  first.type("Your sales", "900,1,3,Fen,5000")
  paste_sales(second, eight_rows)
  expect first.value("Your sales") == "900,1,3,Fen,5000"
}

test "sales can be used even if they can't be saved" {
  tab = open_tab("/")
  tab.set_storage_full(true)
  paste_sales(tab, eight_rows)
  expect tab.count(css(".dot")) == 6
}

fn all_that_is_stored(tab: BrowserTab) -> Text {
  var found = ""
  for area in TabStorageArea.all {
    for key in tab.stored_keys(area) { found.add("{key}={tab.stored(area, key) else ""}\n") }
  }

  found
}

fn ask_to_forget(tab: BrowserTab, answer: Str) {
  tab.click("Forget my sales")
  tab.click(answer)
}

test "her sales are forgotten once she confirms, and the settings stay" {
  set_time_limit(120s)
  tab = open_tab("/")
  tab.click("Change the sales")
  expect not tab.is_visible("Forget my sales")
  tab.click("Cancel")
  set_smallest_leaf(tab, "2")
  paste_sales(tab, elm_rows)
  before = all_that_is_stored(tab)
  expect before.contains("1 Elm")

  tab.click("Change the sales")
  ask_to_forget(tab, "Keep them")
  expect all_that_is_stored(tab) == before and tab.value("Your sales") == elm_rows
  expect tab.is_visible("How a listing gets its suggested price, from your 4 sales.")

  ask_to_forget(tab, "Forget them")
  expect tab.is_visible("How a listing gets its suggested price, from 200 made-up sales.")
  expect tab.value("Your sales") == "" and tab.is_focused("Your sales")

  tab.reload()
  expect tab.value("Smallest leaf") == "2"
  tab.click("Change the sales")
  expect tab.value("Your sales") == "" and not tab.is_visible("Forget my sales")
  expect not all_that_is_stored(tab).contains("1 Elm")
}

// `from_later_build` is a saved text that this build can't read. The next save sets that aside.
type Keeping =
  | showing
  | behind_town
  | while_typing
  | refused
  | from_later_build
  | set_aside
  | replaced_by_earlier_build
  | storage_full

test "however her sales came to be kept, none is left in any tab once they're forgotten" {
  set_time_limit(180s)
  keeping = Keeping.all[each(0..Keeping.all.size)]
  (tab, other_tab) = (open_tab("/"), open_tab("/"))
  paste_sales(tab, "address,area,age,rooms,zip,price\n1 Elm,1450,12,5,Oak,412000")
  match keeping {
    :refused => rewrite_saved(tab, "price", "Price ($M)")
    :from_later_build | :set_aside => rewrite_saved(tab, "paste", "pastes")
    :replaced_by_earlier_build => tab.store(:local, "price-tree-sales.replaced", "3 Elm")
    :storage_full => tab.set_storage_full(true)
    else => {}
  }

  if keeping is :refused | :from_later_build | :set_aside { tab.reload() }
  if keeping is :behind_town | :set_aside { visits.make_up_town(tab) }

  expect all_that_is_stored(tab).contains("Elm")
  other_tab.click("Change the sales")
  tab.click("Change the sales")
  if keeping is :while_typing { tab.type("Your sales", "2 Elm") }
  ask_to_forget(tab, "Forget them")

  expect not all_that_is_stored(tab).contains("Elm") and not tab.is_visible("Forget my sales")
  for looking in [tab, other_tab] {
    expect looking.value("Your sales") == "" and looking.count(css(".dot")) == 150
  }
}

test "a town that's showing stays just as it is when her sales are forgotten" {
  set_time_limit(120s)
  tab = open_eight_sales()
  visits.make_up_town(tab)
  tab.type("Step", "3")
  tab.click("Price a listing")
  tab.click("Drop it in")
  wait(5s)
  other_tab = open_tab("/")
  other_tab.type("Step", "2")
  before = [tab.screen(), other_tab.screen()]

  tab.click("Change the sales")
  ask_to_forget(tab, "Forget them")
  tab.click("Cancel")
  expect [tab.screen(), other_tab.screen()] == before

  prices = leaf_prices(tab)
  tab.reload()
  tab.type("Step", "3")
  expect leaf_prices(tab) == prices and prices.size == 4
}

test "a town that another tab makes up while she's being asked stays too" {
  (tab, other_tab) = (open_eight_sales(), open_tab("/"))
  tab.click("Change the sales")
  tab.click("Forget my sales")
  visits.make_up_town(other_tab)
  prices = leaf_prices(other_tab)
  tab.click("Forget them")
  expect leaf_prices(tab) == prices and not all_that_is_stored(tab).contains("Mill")
}

test "undo can't bring forgotten sales back into the text box" {
  set_time_limit(120s)
  tab = open_eight_sales()
  tab.click("Change the sales")

  // This moves the test to Chromium, which has an undo history.
  _ = tab.bounding_box("Your sales")
  for key in ["ctrl+a", "backspace", "ctrl+z"] { tab.press(key) }
  expect tab.value("Your sales") == eight_rows

  for key in ["ctrl+a", "backspace"] { tab.press(key) }
  ask_to_forget(tab, "Forget them")
  for _ in 0..3 {
    tab.press("ctrl+z")
    expect tab.value("Your sales") == ""
  }
}
