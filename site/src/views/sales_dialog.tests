import test_tabs { BrowserTab, css, open_tab }

with test_tabs

fn open_with(text: Str) -> BrowserTab {
  tab = open_tab("/")
  tab.click("Change the sales")
  tab.paste("Your sales", text)
  tab
}

test "every row that's left out is listed, with no word of quotes between tabs" {
  text = "area age rooms neighborhood price\n1450 12 5 Oak 412000\n1500 12 5 Oak 420000 extra\n"
    + "1600 12 5 Oak\n".repeat(11)
  tab = open_with(text.replace(" ", "\t"))
  expect tab.texts(css(".report p")) == ["Found 1 sale. 12 rows will be left out:"]
  expect tab.texts(css(".report li"))
    == ["Line 3: It has 6 cells, and should have 5."]
      + List.filled_by(11, i => "Line {i + 4}: It has no price.")
}
