// Which panel is showing under the tree.

pub table Panel | title: Str {
  search        | "Find a split"
  listing       | "Price a listing"
  sales         | "All the sales"
}

pub var showing = Panel.search

pub fn show(panel: Panel) { @showing = panel }
