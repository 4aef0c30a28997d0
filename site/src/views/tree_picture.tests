import test_tabs { BrowserTab, css, wait }
import ../visits { open_eight_sales, open_sales }

with test_tabs

fn style_of(tab: BrowserTab, selector: Str) -> Text {
  tab.attribute(css(selector), "style") else panic("it has no style")
}

// How far to the right of the trunk an element is.
fn offset(tab: BrowserTab, selector: Str) -> F64 {
  style = style_of(tab, selector)
  (_, some(rest)) = style.cut('(') else panic("it has no translation")
  rest.cut('p').0.to_float() else panic("its translation has another form")
}

fn dot(sale_id: Int) -> Text { ".dot:nth-of-type({sale_id})" }

test "a sale's dot has its price's color, and goes left for yes" {
  tab = open_eight_sales()
  tab.type("Step", "1")
  expect tab.has_text(css(".legend"), "Each dot is a sale: $100k")
    and tab.has_text(css(".legend"), "$720k")

  // Sale 1 went for $500,000, which is 400 / 620 of the way from the cheapest to the dearest.
  expect style_of(tab, dot(1)).contains("--tint: 0.65;")
    and style_of(tab, dot(7)).contains("--tint: 1;")
  for id in 1..=8 { expect (offset(tab, dot(id)) < 0.0) == (id % 2 == 0) }
}

test "the house starts at the trunk, and ends under the listing's leaf" {
  set_time_limit(120s)
  tab = open_eight_sales()
  tab.type("Step", "3")
  tab.click("All the sales")
  tab.click("Trace sale 4")
  expect offset(tab, ".house") == 0.0
  wait(2s)
  expect offset(tab, ".house") == offset(tab, "g:has(> [aria-label='2 sales at $210,000'])")
}

test "a leaf of one sale among 1,500 has its dot" {
  set_time_limit(120s)
  text = "5000,1,3,Mill,900000\n" + "900,1,3,Mill,5000\n".repeat(1_499)
  tab = open_sales(text, smallest_leaf: "1")
  tab.type("Step", "1")
  expect tab.has_text(css(".legend"), "One sale in 4 is drawn, and at least one in each leaf:")
  expect tab.count(css(".dot")) == 376
  expect offset(tab, dot(1)) == offset(tab, "g:has(> [aria-label='1 sale at $900,000'])")
}
