// What the tests of reading a paste share.
import random { Rng }
import ../pasted { Reading, read }
import ../sale { Sale }
import ./columns { Column }
import ./repeats { Repeat }

// All that's read but the headers' own names, which have their own tests.
pub fn read_past_headers(text: Str) -> Reading { Reading { ..read(text), headers: [] } }

pub const usual_order: List<Column> = [:area, :age, :rooms, :neighborhood, :price]

pub fn dates(reading: Reading) -> List<Text> {
  reading.sales.map(sold => sold.date.map(date => "{date}") else "undated")
}

pub fn unit_refusal(name: Str, label: Str, unit: Str, line: Int = 1) -> Text {
  "The header “{name}” on line {line} may give another unit, but the {label} has to be in {unit}. "
    + "Rename the column once its numbers are in {unit}."
}

pub fn figures(sold: Sale) -> (Int, Int, Int, Int) {
  (sold.home.area, sold.home.age, sold.home.rooms, sold.price)
}

pub fn shuffled_columns(unused: [Text], edit rng: Rng) -> List<Text> {
  var columns: List<Text> = ["area", "age", "rooms", "zip", "price"]
  columns.extend(unused)
  rng.shuffle(edit columns)
  columns
}

// Gives each sale's cells in the order of the columns, with "ok" in any column that isn't used.
pub fn cells_under(columns: [Text], sold: Sale) -> List<Text> {
  columns.map(column => match column {
    "area" => "{sold.home.area}"
    "age" => "{sold.home.age}"
    "rooms" => "{sold.home.rooms}"
    "zip" => sold.home.neighborhood
    "price" => "{sold.price}"
    else => "ok"
  })
}

// Each row is given with the line that it starts on.
pub fn repeats_among(rows: [(Int, Text)]) -> List<Repeat> {
  rows.filter_map(((line, text)) => {
    (first_line, _) = try rows.first_where(other => other.0 < line and other.1 == text)
    Repeat { line, first_line }
  })
}
