import test_tabs { BrowserTab, css }
import ../rules/samples { rising_rows }
import ../visits {
  leaf_labels, open_dated, open_rising, rising_leaves, set_market, set_smallest_leaf,
}

with test_tabs

// A real browser may drop characters from what's put in a field, so this moves to Chromium.
fn paste_over(tab: BrowserTab, field: Str, text: Str) {
  _ = tab.bounding_box(field)
  tab.press_in(field, "ctrl+a")
  tab.paste(field, text)
  tab.press("enter")
}

// The newest toast, without its button.
fn refusal(tab: BrowserTab) -> Text { tab.texts(css(".toast")).first()?.strip_suffix(" ×") else "" }

test "a market change that's pasted keeps its sign, however that's written" {
  set_time_limit(120s)
  tab = open_dated(rising_rows.replace("596000", "506000"), "2", smallest_leaf: "3")
  falling: (Str, List<Text>) = ("-3.2", ["3 sales at $213,957", "3 sales at $539,445"])
  rising: (Str, List<Text>) = ("3.2", ["3 sales at $235,376", "3 sales at $564,555"])
  for (text, (shown, leaves)) in [
    ("−3.2", falling), ("+3.2", rising), ("–3.2", falling), ("3.2%", rising), ("-3.2", falling),
    (" 3.2 ", rising), ("−3.2%", falling),
  ] {
    paste_over(tab, "Market change", text)
    for _ in 0..2 {
      tab.type("Step", "1")
      expect tab.value("Market change") == shown and leaf_labels(tab) == leaves
      tab.reload()
    }
  }
}

test "a market change that isn't a plain number is turned down, and the one in use stays" {
  set_time_limit(120s)
  tab = open_rising()
  for text in ["(3.2)", "1/2", "1 2", "6,5", "down 3.2"] {
    paste_over(tab, "Market change", text)
    expect tab.value("Market change") == "2.0" and leaf_labels(tab) == rising_leaves
    expect refusal(tab)
      == "Market change: “{text}” wasn't used. Enter a number from −30 to 30, in tenths."
  }
}

test "a needless zero and outer spaces are harmless, but not an inner space or an exponent" {
  set_time_limit(120s)
  tab = open_rising()
  set_market(tab, "6.50")
  expect tab.value("Market change") == "6.5"
  expect leaf_labels(tab) == ["3 sales at $246,420", "3 sales at $608,152"]
  for text in ["3.2 %", "1e1"] {
    set_market(tab, text)
    expect tab.value("Market change") == "6.5"
    expect refusal(tab)
      == "Market change: “{text}” wasn't used. Enter a number from −30 to 30, in tenths."
  }

  set_smallest_leaf(tab, "3.0")
  expect refusal(tab) == "Smallest leaf: “3.0” wasn't used. Enter a whole number, 1 or more."
  set_smallest_leaf(tab, " 2 ")
  expect tab.value("Smallest leaf") == "2"
}

// Each of these changes what a number means, or makes it no number, wherever it's put.
const stray_marks = ["/", ",", "(", "$", "x", "e", "—", "½", "−−", "%%", "_"]

// Without its stray mark, each entry would be a figure that the field takes.
test "no setting is used as anything but what was written, whether it's pasted or typed" {
  set_time_limit(180s)
  (field, digits, kept) = each(("Market change", "12", "2.0"), ("Smallest leaf", "12", "3"))
  is_typed = each(false, true)
  tab = open_rising()
  for i, mark in stray_marks {
    at = (i + if is_typed { 1 } else { 0 }) % 3
    text = "{digits[..at]}{mark}{digits[at..]}"
    if is_typed {
      tab.type(field, text)
      tab.press("enter")
    } else {
      paste_over(tab, field, text)
    }

    expect tab.value(field) == kept and leaf_labels(tab) == rising_leaves
    expect refusal(tab).starts_with("{field}: “{text}” wasn't used.")
  }
}

// Any such field would change what's written before the page could turn it down.
test "no panel has a browser's own number field" {
  set_time_limit(120s)
  tab = open_rising()
  for panel in ["Find a split", "Price a listing", "All the sales"] {
    tab.click(panel)
    expect tab.count(css("input")) > 0 and tab.count(css("input[type=number]")) == 0
  }
}

test "the arrows step a setting from what's written, and stop at its limits" {
  set_time_limit(120s)
  tab = open_rising()
  for (field, written, key, expected) in [
    ("Market change", "−0.1", "up", "0.0"), ("Market change", "0.0", "down", "-0.1"),
    ("Market change", "30", "up", "30.0"), ("Smallest leaf", "1", "down", "1"),
    ("Smallest leaf", "2", "up", "3"),
  ] {
    tab.type(field, written)
    tab.press(key)
    expect tab.value(field) == expected
  }

  tab.type("Market change", "2.1")
  tab.click(css(".dated .down"))
  expect tab.value("Market change") == "2.0" and leaf_labels(tab) == rising_leaves
  tab.hover("Smallest leaf")
  tab.click(css(".masthead .up"))
  expect tab.value("Smallest leaf") == "4" and refusal(tab) == ""
}
