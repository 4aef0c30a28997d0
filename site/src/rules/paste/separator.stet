// Finds what a paste has between its cells.
import csv { Separator }
import ./cells { rows_of }
import ./entry { is_sale }
import ./format { Format }
import ./header

const separators: List<Separator> = [',', '\t', ';', '|']
const lines_tried = 20

// The first line that's a header or a sale settles it. Counting separators, as the guess does,
// would let the commas in one sale's neighborhood change how all the others are read.
pub fn separator_of(text: Str) -> Separator {
  lines = text.lines()
  for line in lines[..min(lines.size, lines_tried)] {
    for separator in separators {
      if is_header_or_sale(line, separator) { return separator }
    }
  }

  csv.guess_separator(text)
}

fn is_header_or_sale(line: Str, separator: Separator) -> Bool {
  rows = rows_of(line, separator) catch _ { return false }
  first = rows.first() else return false
  named = header.format_named_by(first, separator) catch _ { return false }
  named is not none or is_sale(first.cells, Format.usual(separator))
}
