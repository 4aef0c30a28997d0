// Sorts a paste into its headers and the rows that may be sales.
import ./cells { Row, Unreadable, rows_of }
import ./columns { Column }
import ./entry { Entry }
import ./format { Format }
import ./header { Header }
import ./separator { separator_of }
import ./stray_quotes { refuse_stray_quotes }

// `assumed` is the format that's taken if the first row isn't a header, and `headers` has each
// header that differs from the one above it.
pub data Sheet { assumed: Format? = none, headers: List<Header> = [], entries: List<Entry> = [] }

pub fn Sheet.of(text: Str) -> Sheet fails Unreadable {
  separator = separator_of(text)
  rows = rows_of(text, separator)
  named = header.format_named_by(rows.first() else return Sheet {}, separator)

  var format = named else Format.usual(separator)
  var sheet = Sheet { assumed: if named is none { format } else { none } }
  for at, row in take rows {
    refuse_stray_quotes(row, format)
    if Header.of(row, format) is some(found) {
      format = found.format
      if sheet.headers.last()?.says_the_same(found) != true { sheet.headers.push(found) }
    }

    // A later header stays among the entries, so that it's listed as left out.
    if at > 0 or named is none {
      Row { line, cells } = take row
      sheet.entries.push(Entry { line, cells, format })
    }
  }

  sheet
}

// A sentence for each column that was picked from several.
pub fn Sheet.choices(self) -> List<Text> {
  var said = Set<Text>()
  for i, header in @headers {
    // The first row settles where the basic columns are, and a later header has no choice in that.
    is_first_row = i == 0 and @assumed is none
    for column in Column.all {
      if not header.format.has(column) or (column.is_basic and not is_first_row) { continue }
      if column.choice_among(header.names) is some(choice) { said.add(choice) }
    }
  }

  said.keys()
}
