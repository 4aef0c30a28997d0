// Finds the numbers in a row of CSV that may have been cut in two at a comma.
import ../sale { Area }
import ../typed_number
import ./cells { Cell }
import ./format { Format }

// A number that's cut at its comma pushes the cells along, which the count of them won't show if
// the row leaves off a last column such as notes. This looks at the one row, since judging it by
// the others would give a say to sales that are held aside.
pub fn cut_number(cells: [Cell], format: Format) -> Text? {
  if format.needs_any_cell(at => at >= cells.size - 1) { return none }

  (area, price) = (try format.position(:area), try format.position(:price))
  if joined(cells, area) is some((text, number)) and Area.of(number) is not none { return text }
  if joined(cells, price) is some((text, _)) { return text }

  // The price's cell may also be the end of a number that isn't used, such as a list price.
  if price == 0 or format.needs_any_cell(at => at == price - 1) { return none }
  joined(cells, price - 1)?.0
}

// A cell and the next, if with a comma between them they're a number. A cell in quotes is whole, so
// it's never a piece of one.
fn joined(cells: [Cell], at: Size) -> (Text, Int)? {
  if cells[at].is_quoted or cells[at + 1].is_quoted { return none }

  text = "{cells[at].text},{cells[at + 1].text}"
  (text, try typed_number.read(text)?.round().to_int())
}
