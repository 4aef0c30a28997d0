import test_tabs { BrowserTab, TabStorageArea, css, open_tab, wait }
import ../rules/samples { eight_rows, elm_rows }
import ../visits {
  ask_to_forget, leaf_prices, open_eight_sales, paste_sales, rewrite_saved, set_smallest_leaf,
  step_forward,
}

with test_tabs

test "pasted sales grow their own tree, and are still there after a reload" {
  tab = open_eight_sales()
  tab.reload()
  expect tab.is_visible("How a listing gets its suggested price, from your 8 sales.")
  expect leaf_prices(tab) == ["$385k"]
  step_forward(tab, 3)
  expect tab.texts(css(".fork text")) == ["≤ 1,650 sq ft", "Mill", "≤ 32 years"]
  expect leaf_prices(tab) == ["$110k", "$210k", "$710k", "$510k"]
  tab.click("Change the sales")
  expect tab.value("Your sales") == eight_rows
}

test "a saved paste that's now refused is kept, with the reason" {
  tab = open_eight_sales()
  rewrite_saved(tab, "neighborhood,price", "zip,price,price")
  tab.reload()
  expect tab.has_text(css(".empty"), "The sales that were saved can't be read.")
  tab.click("Change the sales")
  expect tab.has_text(css(".report"), "Both “price” and “price” could be the price.")
}

test "her own sales are still there after a made-up town and a reload" {
  tab = open_eight_sales()
  visits.make_up_town(tab)
  tab.reload()
  expect tab.is_visible("How a listing gets its suggested price, from 200 made-up sales.")
  tab.click("Change the sales")
  expect tab.value("Your sales") == eight_rows
  tab.click("Use 8 sales")
  expect leaf_prices(tab) == ["$385k"]
}

test "sales can be used even if they can't be saved" {
  tab = open_tab("/")
  tab.set_storage_full(true)
  paste_sales(tab, eight_rows)
  expect tab.count(css(".dot")) == 6
}

fn all_that_is_stored(tab: BrowserTab) -> Text {
  var found = ""
  for area in TabStorageArea.all {
    for key in tab.stored_keys(area) { found.add("{key}={tab.stored(area, key) else ""}\n") }
  }

  found
}

test "her sales are forgotten once she confirms, and the settings stay" {
  set_time_limit(120s)
  tab = open_tab("/")
  tab.click("Change the sales")
  expect not tab.is_visible("Forget my sales")
  tab.click("Cancel")
  set_smallest_leaf(tab, "2")
  paste_sales(tab, elm_rows)
  before = all_that_is_stored(tab)
  expect before.contains("1 Elm")

  tab.click("Change the sales")
  ask_to_forget(tab, "Keep them")
  expect all_that_is_stored(tab) == before and tab.value("Your sales") == elm_rows
  expect tab.is_visible("How a listing gets its suggested price, from your 4 sales.")

  ask_to_forget(tab, "Forget them")
  expect tab.is_visible("How a listing gets its suggested price, from 200 made-up sales.")
  expect tab.value("Your sales") == "" and tab.is_focused("Your sales")

  tab.reload()
  expect tab.value("Smallest leaf") == "2"
  tab.click("Change the sales")
  expect tab.value("Your sales") == "" and not tab.is_visible("Forget my sales")
  expect not all_that_is_stored(tab).contains("1 Elm")
}

// `from_later_build` is a saved text that this build can't read. The next save sets that aside.
type Keeping =
  | showing
  | behind_town
  | while_typing
  | refused
  | from_later_build
  | set_aside
  | replaced_by_earlier_build
  | storage_full

test "however her sales came to be kept, none is left in any tab once they're forgotten" {
  set_time_limit(180s)
  keeping = Keeping.all[each(0..Keeping.all.size)]
  (tab, other_tab) = (open_tab("/"), open_tab("/"))
  paste_sales(tab, "address,area,age,rooms,zip,price\n1 Elm,1450,12,5,Oak,412000")
  match keeping {
    :refused => rewrite_saved(tab, "price", "Price ($M)")
    :from_later_build | :set_aside => rewrite_saved(tab, "paste", "pastes")
    :replaced_by_earlier_build => tab.store(:local, "price-tree-sales.replaced", "3 Elm")
    :storage_full => tab.set_storage_full(true)
    else => {}
  }

  if keeping is :refused | :from_later_build | :set_aside { tab.reload() }
  if keeping is :behind_town | :set_aside { visits.make_up_town(tab) }

  expect all_that_is_stored(tab).contains("Elm")
  other_tab.click("Change the sales")
  tab.click("Change the sales")
  if keeping is :while_typing { tab.type("Your sales", "2 Elm") }
  ask_to_forget(tab, "Forget them")

  expect not all_that_is_stored(tab).contains("Elm") and not tab.is_visible("Forget my sales")
  for looking in [tab, other_tab] {
    expect looking.value("Your sales") == "" and looking.count(css(".dot")) == 150
  }
}

test "a town that's showing stays just as it is when her sales are forgotten" {
  set_time_limit(120s)
  tab = open_eight_sales()
  visits.make_up_town(tab)
  tab.type("Step", "3")
  tab.click("Price a listing")
  tab.click("Drop it in")
  wait(5s)
  other_tab = open_tab("/")
  other_tab.type("Step", "2")
  before = [tab.screen(), other_tab.screen()]

  tab.click("Change the sales")
  ask_to_forget(tab, "Forget them")
  tab.click("Cancel")
  expect [tab.screen(), other_tab.screen()] == before

  prices = leaf_prices(tab)
  tab.reload()
  tab.type("Step", "3")
  expect leaf_prices(tab) == prices and prices.size == 4
}

test "a town that another tab makes up while she's being asked stays too" {
  (tab, other_tab) = (open_eight_sales(), open_tab("/"))
  tab.click("Change the sales")
  tab.click("Forget my sales")
  visits.make_up_town(other_tab)
  prices = leaf_prices(other_tab)
  tab.click("Forget them")
  expect leaf_prices(tab) == prices and not all_that_is_stored(tab).contains("Mill")
}
