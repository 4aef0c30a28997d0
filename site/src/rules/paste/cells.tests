const csv_pieces = ["\"", "\"\"", "\"4\"", ",", "4", " ", "\n", "\r", "\u{feff}"]

test "noting which cells have quotes doesn't change how any text is cut" (picks: List<u8>) {
  text = picks.map(pick => csv_pieces[pick % csv_pieces.size]).join("")
  lenient = csv.Leniency { quotes: :allow_stray, trim_around_quotes: true }
  plain = csv.rows(csv.repair(text, ',', lenient), ',') catch problem {
    reason = "Line {problem.line} can't be read: {problem.kind.message()}."
    expect rows_of(text, ',') fails Unreadable { reason }
    return
  }

  trimmed = plain.map(cells => cells.map(cell => Text(unicode.trim(cell))))
  expect rows_of(text, ',').map(row => row.cells.map(cell => cell.text))
    == trimmed.filter(cells => cells.any(cell => not cell.is_empty()))
}
