// Finds the quotes that would have a sale swallowed up in another row's cell.
import csv { Separator }
import unicode
import ./cells { Cell, Row, Unreadable }
import ./entry { is_sale }
import ./format { Format }

// Leaving out such a row wouldn't be enough, since other sales would be lost.
pub fn refuse_stray_quotes(row: Row, format: Format) fails Unreadable {
  if hides_a_sale(row, format) {
    fail Unreadable {
      reason: "A quote in the row on line {row.line} runs on over several lines, and hides a sale. Remove that quote.",
    }
  }
}

// Two stray quotes, such as ditto marks, make one cell of all the lines between them. A note may
// have several lines too, so this looks for lines that would be sales if the quotes were just text.
fn hides_a_sale(row: Row, format: Format) -> Bool {
  for at, cell in row.cells {
    if cell.lines.is_empty() { continue }

    lines = cell.lines.map(line => cells_between(line, format.separator))
    if lines.any(cells => is_sale(cells, format)) { return true }

    // The numbers after a real note can pass for a sale, but they're in the wrong columns.
    first = lines[0]
    last = lines[lines.size - 1]
    ends_another_row = last.size > at or row.cells.size > format.width
    if ends_another_row
        and is_sale(row.cells[..at] + first, format)
        and is_sale(last + row.cells[at + 1..], format) {
      return true
    }
  }

  false
}

fn cells_between(line: Str, separator: Separator) -> List<Cell> {
  line.split(separator).list().map(piece => Cell { text: unicode.trim(piece) })
}
