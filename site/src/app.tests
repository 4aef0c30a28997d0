import test_tabs { css, open_tab }
import ./visits { step_forward }

with test_tabs

test "the tree grows a leaf at a time, and every sale stays in it" {
  tab = open_tab("/")
  expect tab.count(css(".leaf")) == 1 and tab.is_disabled("Step back")
  step_forward(tab, 2)
  expect tab.count(css(".leaf")) == 3 and tab.count(css(".fork")) == 2
  expect tab.count(css(".dot")) == 150
  tab.click("Step back")
  expect tab.count(css(".leaf")) == 2
}
