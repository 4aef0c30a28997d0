// Reads one row's cells as a sale.
import time { Date }
import unicode
import ../sale { Age, Area, Home, Price, Rooms }
import ../typed_date
import ../typed_number
import ./bare_commas { cut_number }
import ./cells { Cell, text_at }
import ./columns { Column }
import ./format { Format }
import ./header { Header }

// A row under the first header, with the format of the nearest header above it.
pub data Entry { line: Int, cells: List<Cell>, format: Format }

// All that a row says about its sale.
pub data Facts { home: Home, price: Price, date: Date?, address: Text }

pub data BadRow { reason: Text }

// What the row says, if it can be read.
pub fn Entry.facts(self) -> Facts? {
  read_facts(@cells, @format) catch _ { return none }
}

pub fn is_sale(cells: [Cell], format: Format) -> Bool {
  _ = read_facts(cells, format) catch _ { return false }
  true
}

pub fn read_facts(cells: [Cell], format: Format) -> Facts fails BadRow {
  // An extra cell usually means that a price such as 412,000 was cut in two.
  if cells.size > format.width {
    advice = if format.separator == ',' {
      " Put quotes around any cell that has a comma."
    } else {
      ""
    }

    fail BadRow { reason: "It has {cells.size} cells, and should have {format.width}.{advice}" }
  }

  if format.separator == ',' and cut_number(cells, format) is some(number) {
    fail BadRow { reason: "“{number}” may be one number. If so, put quotes around it." }
  }

  area = Area.of(whole_number(cells, format, :area)) else fail out_of_range(:area, "1 to 100,000")
  age = read_age(cells, format)
  rooms = Rooms.of(whole_number(cells, format, :rooms)) else fail out_of_range(:rooms, "0 to 100")
  neighborhood = unicode.words(filled_cell(cells, format, :neighborhood)).join(" ")
  price = Price.of(whole_number(cells, format, :price))
    else fail out_of_range(:price, "$1 to $999,999,999")
  Facts {
    home: Home { area, age, rooms, neighborhood },
    price,
    date: typed_date.read(format.cell(cells, :date)),
    address: format.cell(cells, :address),
  }
}

fn read_age(cells: [Cell], format: Format) -> Age fails BadRow {
  if format.has(:age) {
    return Age.of(whole_number(cells, format, :age))
      else fail out_of_range(:age, "0 to 1,000 years")
  }

  cell = filled_cell(cells, format, :date)
  date = typed_date.read(cell) else fail BadRow {
    reason: "Its date, “{cell}”, can't be read as a day {typed_date.years}, so its age isn't known.",
  }

  built = whole_number(cells, format, :built)
  age_when_sold(date.year, built) else fail BadRow {
    reason: "It was built in {built} and sold in {date.year}, but the age should be from 0 to 1,000 years.",
  }
}

// A new home may be sold in the year before it's finished.
fn age_when_sold(year: time.Year, built: Int) -> Age? {
  claim (result is not none) == (-1 <= year - built <= 1_000)
  claim if result is some(age) { age == max(0, year - built) }

  if built == year + 1 { 0 } else { Age.of(year - built) }
}

fn filled_cell(cells: [Cell], format: Format, column: Column) -> Text fails BadRow {
  cell = format.cell(cells, column)
  if cell.is_empty() { fail BadRow { reason: "It has no {column.label}." } }
  cell
}

fn whole_number(cells: [Cell], format: Format, column: Column) -> Int fails BadRow {
  cell = filled_cell(cells, format, column)
  typed_number.read(cell)?.round().to_int()
    else fail BadRow { reason: "Its {column.label}, “{cell}”, can't be read as a number." }
}

fn out_of_range(column: Column, range: Str) -> BadRow {
  BadRow { reason: "The {column.label} should be from {range}." }
}

pub fn Entry.has_fraction(self) -> Bool {
  [Column.area, Column.age, Column.rooms, Column.built].any(column => {
    typed_number.read(@format.cell(@cells, column)) is some(number) and number != number.round()
  })
}

// Each thing that a sale has is from the cell under the header that the dialog names for it, and
// the dialog names one for each.
pub proof fn named_columns_are_read(above: Header, entry: Entry) {
  require entry.format == above.format

  claim if above.used() returns used and entry.facts() is some(facts) {
    (every named in used {
      above.format.position(named.column) is some(at)
        and named.name == above.name_at(at)
        and is_from(text_at(entry.cells, at), named.column, facts)
    })
      and every column: Column {
        if is_known(column, facts) {
          any named in used { named.column == column }
        }
      }
  }
}

// A sale doesn't keep its year built, so this says nothing of that.
spec fn is_from(cell: Text, column: Column, facts: Facts) -> Bool {
  number = typed_number.read(cell)?.round().to_int()
  match column {
    :area => number == facts.home.area
    :age => number == facts.home.age
    :rooms => number == facts.home.rooms
    :price => number == facts.price
    :neighborhood => facts.home.neighborhood == unicode.words(cell).join(" ")
    :date => facts.date == typed_date.read(cell)
    :address => facts.address == cell
    :built => true
  }
}

spec fn is_known(column: Column, facts: Facts) -> Bool {
  match column {
    :date => facts.date is not none
    :address => not facts.address.is_empty()
    :age | :built => false
    else => true
  }
}

// A row of a CSV file gives the same sale as it would between tabs, where no comma can cut a
// number, unless two cells side by side have no quotes and could be one number.
pub proof fn quoted_cells_are_whole(entry: Entry) {
  require every at in 1..entry.cells.size {
    entry.cells[at - 1].is_quoted
      or entry.cells[at].is_quoted
      or not are_one_number(entry.cells[at - 1].text, entry.cells[at].text)
  }

  claim Entry { ..entry, format: Format { ..entry.format, separator: ',' } }.facts()
    == Entry { ..entry, format: Format { ..entry.format, separator: '\t' } }.facts()
}

spec fn are_one_number(first: Str, second: Str) -> Bool {
  text = "{first},{second}"
  text.size <= Size.max_items() and typed_number.read(text) is not none
}
