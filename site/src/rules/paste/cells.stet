// Cuts text into rows and cells.
import csv { Separator }
import unicode

// Why none of the text can be used.
pub data Unreadable { reason: Text }

// If a cell has several lines, `lines` has them, with its quotes and spaces left on.
pub data Cell { text: Text, is_quoted: Bool = false, lines: List<Text> = [] }
pub data Row { line: Int, cells: List<Cell> }

// The rows that have something in them.
pub fn rows_of(text: Str, separator: Separator) -> List<Row> fails Unreadable {
  repaired =
    csv.repair(text, separator, csv.Leniency { quotes: :allow_stray, trim_around_quotes: true })

  // The reader takes off a cell's quotes, and doesn't say that it had any. With each quote tripled,
  // it finds the same cells and leaves one quote at each end.
  tripled = repaired.replace(`"`, `"""`)
  var reader = csv.reader(tripled, separator), rows = List<Row>()
  loop {
    has_row = reader.next() catch problem {
      fail Unreadable { reason: "Line {problem.line} can't be read: {problem.kind.message()}." }
    }

    if not has_row { return rows }

    cells = reader.row.map(cell_from_tripled)
    if cells.any(cell => not cell.text.is_empty()) { rows.push(Row { line: reader.line, cells }) }
  }
}

fn cell_from_tripled(text: Str) -> Cell {
  inside = text.strip_prefix(`"`)?.strip_suffix(`"`) else return Cell { text: unicode.trim(text) }
  lines: List<Text> = if text.has('\n') or text.has('\r') {
    text.replace("\r", "\n").lines().map(line => Text(line))
  } else {
    []
  }

  Cell { text: unicode.trim(inside.replace(`"""`, `"`)), is_quoted: true, lines }
}

pub fn text_at(cells: [Cell], position: Size?) -> Text {
  cells.get(position else return "")?.text else ""
}
