import random
import ../pasted { Reading, read }
import ../samples { Sketch, from_sketches }
import ./helpers { cells_under, figures, read_past_headers, repeats_among, shuffled_columns }

test "two stray quotes don't hide the sales between them" {
  (first, last) = each(
    // These are ditto marks, in the notes and then for the neighborhood.
    ("Mill\t\"", "Park\t\""),
    ("\"\tas is", "\"\tas is"),
    ("Mill\t\"Must see", "Park\tdoors are 36\""),
  )
  text = "area\tage\trooms\tneighborhood\tnotes\tprice\n"
    + "1000\t10\t3\t{first}\t100000\n1100\t20\t4\tFen\t\t200000\n1200\t30\t5\t{last}\t300000"
  expect read(text) fails Unreadable {
    reason: "A quote in the row on line 2 runs on over several lines, and hides a sale. Remove that quote.",
  }
}

test "whatever stray quotes its words have, a paste gives every sale or is refused" (
  sketches: List<Sketch>,
  seed: u16,
) {
  (separator, line_end) = each(("\t", "\n"), (",", "\r\n"), (";", "\r"))
  var rng = random.new(seed)
  (sales, columns) = (from_sketches(sketches), shuffled_columns(["notes", "agent"], edit rng))
  var lines: List<Text> = [columns.join(separator)]
  for sold in sales {
    var cells = cells_under(columns, sold)
    at = rng.below(columns.size)
    if columns[at] is "zip" | "notes" | "agent" {
      cells[at] = ["\"", "\"Must see", "36\""][rng.below(3)]
    }

    lines.push(cells.join(separator))
  }

  text = lines.join(line_end)
  reading = read(text) catch _ {
    expect text.has('"')
    return
  }

  expect reading.sales.map(figures) == sales.map(figures) and reading.skipped.is_empty()
}

const note_pieces = ["\n", "\r\n", "down $5,500, as is", "3 beds, 2 baths", "36\"", "1450", "\t"]

test "a note in quotes may have any number of lines" (sketches: List<Sketch>, seed: u16) {
  separator = each("\t", ",")
  var rng = random.new(seed)
  columns = shuffled_columns(["notes", "lot", "tax", "days", "baths", "fee"], edit rng)
  sales = from_sketches(sketches)
  var lines: List<Text> = [columns.join(separator)], written = List<(Int, Text)>()
  for sold in sales {
    var note = "Note"
    for _ in 0..rng.below(6) { note.add(" {note_pieces[rng.below(note_pieces.size)]}") }

    // With numbers in the other columns, what follows the note looks much like a sale.
    var cells = cells_under(columns, sold).map(cell => cell.replace("ok", "12"))
    written.push((lines.join("\n").lines().size + 1, cells.join(separator) + note.trim()))
    cells[columns.find("notes") else panic("there are notes")] = "\"{note.replace("\"", "\"\"")}\""
    lines.push(cells.join(separator))
  }

  expect read_past_headers(lines.join("\n")) == Reading { sales, repeats: repeats_among(written) }
}
