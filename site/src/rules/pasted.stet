// Reads the sales that an analyst pastes from a spreadsheet or a CSV file. Each step of that has a
// file in paste/.
import ./paste/cells { Unreadable }
import ./paste/columns { Column }
import ./paste/header { Header }
import ./paste/repeats { Repeat, repeats_in }
import ./paste/sheet { Sheet }
import ./paste/tally { Problem, Tally }
import ./sale { Sale }

// The page grows the whole tree before it draws, and with more sales than this it would seem to
// hang.
pub const most_sales = 10_000

// `rounded` counts the sales that had a fraction of a room, a year or a square foot. `choices` has
// a sentence for each column that was picked from several. `undated` has the line of each sale
// that has no date, if there's a column for them. `assumed` has the order of the columns if the
// first row isn't a header, and `headers` has each one that differs from the one above it.
pub data Reading {
  sales: List<Sale> = [],
  skipped: List<Problem> = [],
  repeats: List<Repeat> = [],
  rounded: Int = 0,
  choices: List<Text> = [],
  has_dates: Bool = false,
  undated: List<Int> = [],
  assumed: List<Column> = [],
  headers: List<Header> = [],
}

pub fn read(text: Str) -> Reading fails Unreadable {
  // Whatever the text, no date that can only be a placeholder reaches a sale.
  claim if succeeds {
    every sold in result.sales {
      if sold.date is some(date) { 1_971 <= date.year <= 2_068 }
    }
  }

  sheet = Sheet.of(text)
  Tally { sales, skipped, rounded, undated } = Tally.of(sheet.entries)
  if sales.size > most_sales {
    fail Unreadable {
      reason: "That's {sales.size.with_commas()} sales, and the page takes up to {most_sales.with_commas()}.",
    }
  }

  has_dates = sheet.headers.any(header => header.format.has(:date))
  Reading {
    sales,
    skipped,
    repeats: repeats_in(sheet.entries),
    rounded,
    choices: sheet.choices(),
    has_dates,
    undated: if has_dates { undated } else { [] },
    assumed: sheet.assumed?.columns_in_order() else [],
    headers: sheet.headers,
  }
}
