import random
import test_tabs { BrowserTab, css, open_tab, role, wait }
import ../rules/samples { eight_rows }
import ../visits {
  leaf_labels, leaf_prices, make_up_town, open_eight_sales, open_sales, open_ticked, paste_sales,
  set_smallest_leaf, step_forward,
}

with test_tabs

fn title(tab: BrowserTab) -> Text { tab.texts(css(".caption strong")).join("") }

fn thresholds(tab: BrowserTab) -> List<Text> { tab.texts(css(".readout b")) }

test "the threshold slides along each feature in turn, and then the best split divides the sales" {
  tab = open_eight_sales()
  tab.click("Grow a split")
  wait(200ms)
  expect title(tab) == "Searching" and thresholds(tab) == ["≤ 1,150 sq ft"]
  expect tab.attribute(css(".area .curve"), "points")?.words().count() == 2

  wait(650ms)
  expect thresholds(tab) == ["≤ 1,650 sq ft", "≤ 7 years"] and tab.count(css(".winner")) == 0

  wait(2_400ms)
  expect tab.count(css(".area.winner")) == 1 and leaf_prices(tab) == ["$385k"]
  wait(500ms)
  expect title(tab) == "Split 1 of 3" and leaf_prices(tab) == ["$160k", "$610k"]
}

test "a search is of the leaf that will be split, and a second press ends it with one split" {
  tab = open_eight_sales()
  step_forward(tab, 1)
  tab.click("Grow a split")
  expect tab.texts(css(".searched text")) == ["$610k"]
    and tab.texts(css(".group .badge")) == ["> 1,650 sq ft"]
  tab.click("Split now")
  wait(10s)
  expect title(tab) == "Split 2 of 3"
}

test "of two sides that tie, the left is split first and cut first" {
  text = """
    area,age,rooms,neighborhood,price
    1000,10,3,Oak,100000
    1000,30,3,Oak,200000
    2000,10,3,Oak,500000
    2000,30,3,Oak,600000
    """
  tab = open_sales(text, smallest_leaf: "1")
  step_forward(tab, 2)
  expect leaf_labels(tab) == ["1 sale at $100,000", "1 sale at $200,000", "2 sales at $550,000"]
  step_forward(tab, 2)
  expect leaf_labels(tab) == ["2 sales at $150,000", "1 sale at $500,000", "1 sale at $600,000"]
  step_forward(tab, 1)
  expect leaf_labels(tab) == ["2 sales at $150,000", "2 sales at $550,000"]
}

test "a search that's interrupted never splits anything later" {
  set_time_limit(180s)
  tab = open_eight_sales()
  tab.set_frame_rate(4)
  step_forward(tab, 1)
  tab.click("Grow a split")
  wait(1s)
  expected = match each(0..5) {
    0 => {
      tab.click("Step back")
      "Split 1 of 3"
    }
    1 => {
      tab.type("Step", "0")
      "One leaf"
    }
    2 => {
      tab.press_in(role(:button, "4 sales at $160,000"), "enter")
      "Split 1 of 3"
    }
    3 => {
      set_smallest_leaf(tab, "8")
      "One leaf"
    }
    else => {
      paste_sales(tab, "900,1,3,Mill,5000\n950,2,4,Park,7000\n".repeat(2))
      "One leaf"
    }
  }

  wait(10s)
  expect title(tab) == expected
}

test "Play stops at the full tree, at its best pruning and at the end, and then starts again" {
  tab = open_tab("/")
  tab.set_frame_rate(4)
  tab.type("Step", "22")
  for leaves in [26, 12, 1] {
    tab.click("Play")
    wait(20s)
    expect leaf_prices(tab).size == leaves
  }

  tab.click("Play")
  wait(4_500ms)
  tab.click("Pause")
  wait(20s)
  expect title(tab) == "Split 1 of 25"
}

test "Play takes over a search that's under way, and makes its split once" {
  tab = open_eight_sales()
  tab.click("Grow a split")
  wait(3s)
  tab.click("Play")
  wait(1s)
  expect title(tab) == "Split 1 of 3" and tab.is_visible("Pause")
}

test "the keys step and play, but not while a field is being typed in" {
  tab = open_eight_sales()
  tab.press_in("Smallest leaf", "n")
  expect title(tab) == "One leaf"

  tab.focus("Play")
  for key in ["n", "n", "n", "n", "b"] { tab.press(key) }
  expect title(tab) == "Split 1 of 3"
  tab.press("p")
  wait(10s)
  expect title(tab) == "Fully grown"
}

test "new settings regrow a tree that had started, and new sales start over" {
  tab = open_eight_sales()
  step_forward(tab, 1)
  set_smallest_leaf(tab, "1")
  expect leaf_prices(tab).size == 8
  tab.type("Most questions", "1")
  expect leaf_prices(tab) == ["$160k", "$610k"]

  make_up_town(tab)
  expect leaf_prices(tab).size == 1 and tab.count(css(".dot")) == 200
}

test "sales that are pasted in another tab start this one over" {
  (first, second) = (open_tab("/"), open_tab("/"))
  step_forward(first, 5)
  paste_sales(second, eight_rows)
  expect leaf_prices(first).size == 1 and first.count(css(".dot")) == 6
}

test "correcting a setting that allowed no tree, or no split, brings back the grown tree" {
  set_time_limit(120s)
  mistake = each("33", "4")
  tab = open_ticked()
  tab.click("All the sales")
  tab.click("Trace sale 1")
  for size in [mistake, "3"] { set_smallest_leaf(tab, size) }
  wait(2s)
  expect leaf_prices(tab).size == 2 and tab.texts(css(".summary strong")) == ["$246,085"]

  tab.click("Step back")
  for size in [mistake, "3"] { set_smallest_leaf(tab, size) }
  expect leaf_labels(tab) == ["6 sales at $426,917"]
}

// With the eight sales, these sizes of leaf give a tree of four leaves, two, one and none.
type Act =
  | leaf_of_2
  | leaf_of_4
  | leaf_of_5
  | leaf_of_9
  | forward
  | back
  | first_step
  | play
  | new_sales

// `leaves` is how many the fully grown tree has, and `step` goes by its growing and pruning.
data Model { leaves: Int = 4, step: Int = 0, has_begun: Bool = false }

fn Model.regrow(edit self, leaves: Int) {
  @leaves = leaves
  @step = if @has_begun { max(0, leaves - 1) } else { 0 }
}

// Where there's no split, there's no step to choose.
fn Model.choose(edit self, step: Int) {
  if @leaves < 2 { return }
  @step = step.clamp(0, 2 * (@leaves - 1))
  @has_begun = @step > 0
}

test "whatever came before, new settings show the full tree just if growth has begun" {
  set_time_limit(180s)
  var rng = random.new(each(1, 2)), model = Model {}, text: Text = eight_rows
  tab = open_eight_sales()

  // With no search to watch, each step is taken at once.
  tab.click("Price a listing")
  for _ in 0..60 {
    act = Act.all[rng.below(Act.all.size)]
    tab.focus("Change the sales")
    match act {
      :leaf_of_2 | :leaf_of_4 | :leaf_of_5 | :leaf_of_9 => {
        (size, leaves) = [("2", 4), ("4", 2), ("5", 1), ("9", 0)][Int(act)]
        set_smallest_leaf(tab, size)
        if leaves != model.leaves { model.regrow(leaves) }
      }
      :forward => {
        tab.press("n")
        model.choose(model.step + 1)
      }
      :back => {
        tab.press("b")
        model.choose(model.step - 1)
      }
      :first_step => if model.leaves > 0 {
        tab.type("Step", "0")
        model.choose(0)
      }
      :play => {
        tab.press("p")
        if tab.is_visible("Pause") { tab.press("p") }
        if model.step == 2 * (model.leaves - 1) { model.choose(0) }
        model.choose(model.step + 1)
      }
      :new_sales => {
        text.add("\n")
        paste_sales(tab, text)
        model = Model { leaves: model.leaves }
      }
    }

    expect tab.count(css(".empty")) == if model.leaves == 0 { 1 } else { 0 }
    if model.leaves > 0 { expect tab.value("Step") == "{model.step}" }
  }
}
