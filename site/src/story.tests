import test_tabs { BrowserTab, css }
import ./rules/sale { Age, Area, Price, Rooms }
import ./rules/samples
import ./rules/study { Settings }
import ./rules/tree { Limits }
import ./visits { leaf_prices, open_eight_sales, open_sales, step_forward }

with test_tabs

fn caption_of(tab: BrowserTab) -> Text { tab.texts(css(".caption > *")).join(": ") }

test "each step is told, from one leaf and back to it" {
  tab = open_eight_sales()
  expect caption_of(tab)
    == "One leaf: Every listing gets $385,000, the average of 8 sales. Grow a split to do better."
  step_forward(tab, 1)
  expect caption_of(tab)
    == "Split 1 of 3: Is it 1,650 sq ft or less? Yes for 4 sales at $160,000, and no for 4 sales at $610,000."
  step_forward(tab, 2)
  expect caption_of(tab)
    == "Fully grown: Is it in Mill? Yes for 2 sales at $110,000, and no for 2 sales at $210,000."
  tab.click("Prune a branch")
  expect caption_of(tab)
    == "Cut 1 of 3: The weakest branch asked “Is it in Mill?” Its 2 leaves are now one, with 4 sales at $160,000."
  expect leaf_prices(tab) == ["$160k", "$710k", "$510k"]
  step_forward(tab, 2)
  tab.click("Start again")
  expect caption_of(tab).starts_with("One leaf")
}

test "a cut that takes several forks counts all their leaves" {
  tab = open_sales(
    "100,1,3,Mill,100\n100,2,3,Mill,900\n200,1,3,Mill,910\n200,2,3,Mill,110\n".repeat(2)
  )
  step_forward(tab, 4)
  expect caption_of(tab)
    == "Cut 1 of 1: The weakest branch asked “Is it 150 sq ft or less?” Its 4 leaves are now one, with 8 sales at $505."
}

test "a tree that can't grow speaks only for the splits that were tried" {
  middle = "1500,10,5,Mid,300000\n".repeat(4)
  tab = open_sales("1500,10,5,Low,100000\n{middle}1500,10,5,High,900000")
  expect leaf_prices(tab) == ["$367k"] and tab.is_disabled(css(".next"))
  expect caption_of(tab)
    == "One leaf: Every listing gets $366,667, the average of 6 sales. No permitted split that was tried would do better."
}

test "if any grouping of neighborhoods would do better, the caption doesn't deny it" {
  (min_leaf, sizes) = (each(2, 3), [each(1, 2), each(1, 4), each(1, 2)])
  var rows = List<(Area, Age, Rooms, Str, Price)>()
  for i, (name, price) in [("Low", 100_000), ("Mid", 300_000), ("High", 900_000)] {
    rows.grow_by(sizes[i], (1_500, 10, 5, name, price))
  }

  // Any two groups of three neighborhoods have one of them alone.
  sales = samples.numbered(rows)
  can_do_better = ["Low", "Mid", "High"].any(name => {
    alone = sales.filter(sold => sold.home.neighborhood == name)
    others = sales.filter(sold => sold.home.neighborhood != name)
    min(alone.size, others.size) >= min_leaf
      and samples.squared_error(alone) + samples.squared_error(others)
        < samples.squared_error(sales)
  })

  settings = Settings { limits: Limits { min_leaf, max_depth: 1 }, held_percent: 0, draw: 1 }
  said = caption(Study.of(sales, settings) else panic("there are enough sales"), 0).detail
  expect not can_do_better or said.contains("Grow a split") or said.contains("that was tried")
}
