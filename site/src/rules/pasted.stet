// Reads the sales that an analyst pastes from a spreadsheet or a CSV file.
import csv { Separator }
import time { Date }
import unicode
import ./paste/cells { Cell, Row, Unreadable, rows_of, text_at }
import ./paste/columns { Column }
import ./paste/format { Format }
import ./paste/header { Header }
import ./sale { Age, Area, Home, Price, Rooms, Sale }
import ./study { Settings, Study, held_ids }
import ./typed_date
import ./typed_number

part proofs/pasted

// The page grows the whole tree before it draws, and with more sales than this it would seem to
// hang.
pub const most_sales = 10_000

pub data Problem { line: Int, reason: Text }
pub data Repeat { line: Int, first_line: Int }

// `rounded` counts the sales that had a fraction of a room, a year or a square foot. `choices` has
// a sentence for each column that was picked from several. `undated` has the line of each sale
// that has no date, if there's a column for them. `assumed` has the order of the columns if the
// first row isn't a header, and `headers` has each one that differs from the one above it.
pub data Reading {
  sales: List<Sale> = [],
  skipped: List<Problem> = [],
  repeats: List<Repeat> = [],
  rounded: Int = 0,
  choices: List<Text> = [],
  has_dates: Bool = false,
  undated: List<Int> = [],
  assumed: List<Column> = [],
  headers: List<Header> = [],
}

// A row under the first header, with the format of the nearest header above it.
data Entry { line: Int, cells: List<Cell>, format: Format }

data BadRow { reason: Text }

// A paste, sorted into its headers and the rows that may be sales. `assumed` is the format that's
// taken if the first row isn't a header, and `headers` has each one that differs from the one
// above.
data Sheet { assumed: Format? = none, headers: List<Header> = [], entries: List<Entry> = [] }

// `undated` has the line of each sale that has no date.
data Tally {
  sales: List<Sale> = [],
  skipped: List<Problem> = [],
  rounded: Int = 0,
  undated: List<Int> = [],
}

// All that a row says about its sale.
data Facts { home: Home, price: Price, date: Date?, address: Text }

const separators: List<Separator> = [',', '\t', ';', '|']
const lines_tried = 20

pub fn read(text: Str) -> Reading fails Unreadable {
  // Whatever the text, no date that can only be a placeholder reaches a sale.
  claim if succeeds {
    every sold in result.sales {
      if sold.date is some(date) { 1_971 <= date.year <= 2_068 }
    }
  }

  sheet = Sheet.of(text)
  Tally { sales, skipped, rounded, undated } = read_rows(sheet.entries)
  if sales.size > most_sales {
    fail Unreadable {
      reason: "That's {sales.size.with_commas()} sales, and the page takes up to {most_sales.with_commas()}.",
    }
  }

  has_dates = sheet.headers.any(header => header.format.has(:date))
  Reading {
    sales,
    skipped,
    repeats: repeats_in(sheet.entries),
    rounded,
    choices: sheet.choices(),
    has_dates,
    undated: if has_dates { undated } else { [] },
    assumed: sheet.assumed?.columns_in_order() else [],
    headers: sheet.headers,
  }
}

fn Sheet.of(text: Str) -> Sheet fails Unreadable {
  separator = separator_of(text)
  rows = rows_of(text, separator)
  named = header.format_named_by(rows.first() else return Sheet {}, separator)

  var format = named else Format.usual(separator)
  var sheet = Sheet { assumed: if named is none { format } else { none } }
  for at, row in take rows {
    refuse_stray_quotes(row, format)
    if Header.of(row, format) is some(found) {
      format = found.format
      if sheet.headers.last()?.says_the_same(found) != true { sheet.headers.push(found) }
    }

    // A later header stays among the entries, so that it's listed as left out.
    if at > 0 or named is none {
      Row { line, cells } = take row
      sheet.entries.push(Entry { line, cells, format })
    }
  }

  sheet
}

// A sentence for each column that was picked from several.
fn Sheet.choices(self) -> List<Text> {
  var said = Set<Text>()
  for i, header in @headers {
    // The first row settles where the basic columns are, and a later header has no choice in that.
    is_first_row = i == 0 and @assumed is none
    for column in Column.all {
      if not header.format.has(column) or (column.is_basic and not is_first_row) { continue }
      if column.choice_among(header.names) is some(choice) { said.add(choice) }
    }
  }

  said.keys()
}

// Leaving out such a row wouldn't be enough, since other sales would be lost.
fn refuse_stray_quotes(row: Row, format: Format) fails Unreadable {
  if hides_a_sale(row, format) {
    fail Unreadable {
      reason: "A quote in the row on line {row.line} runs on over several lines, and hides a sale. Remove that quote.",
    }
  }
}

// What the row says, if it can be read.
fn Entry.facts(self) -> Facts? {
  read_facts(@cells, @format) catch _ { return none }
}

// A row may leave off its last cells, which are then taken to be empty.
fn Entry.texts(self) -> List<Text> {
  List.filled_by(max(@format.width, @cells.size), at => @cells.get(at)?.text else "")
}

spec fn facts_of(sold: Sale) -> Facts {
  Facts { home: sold.home, price: sold.price, date: sold.date, address: sold.address }
}

fn read_rows(rows: [Entry]) -> Tally {
  // A sale comes from its own row alone, and no other row can change it or have it left out.
  claim result.sales.map(facts_of) == rows.filter_map(row => row.facts())
  claim every i, sold in result.sales { sold.id == i + 1 and sold.sold_for == sold.price }

  // No row is dropped without a word.
  claim result.sales.size + result.skipped.size == rows.size

  // Nor is any sale left undated without one.
  claim result.undated == rows.filter_map(row => line_if_undated(row))

  var tally = Tally {}
  for at, row in rows {
    invariant tally.sales.map(facts_of) == rows[..at].filter_map(other => other.facts())
    invariant tally.undated == rows[..at].filter_map(other => line_if_undated(other))

    Facts { home, price, date, address } = read_facts(row.cells, row.format) catch problem {
      tally.skipped.push(Problem { line: row.line, reason: problem.reason })
      continue
    }

    tally.sales.push(Sale { id: tally.sales.size + 1, home, price, sold_for: price, date, address })

    if date is none { tally.undated.push(row.line) }
    if has_fraction(row.cells, row.format) { tally.rounded += 1 }
  }

  tally
}

spec fn line_if_undated(row: Entry) -> Int? {
  facts = try row.facts()
  if facts.date is none { row.line } else { none }
}

fn repeats_in(rows: [Entry]) -> List<Repeat> {
  // Every repeat is listed, in order, and no other row is.
  claim result == range_list(0, rows.size).filter_map(at => repeat_at(at, rows))

  var first_lines = Map<List<Text>, Int>(), repeats = List<Repeat>()
  for at, row in rows {
    invariant every texts: List<Text> {
      first_lines.get(texts) == rows[..at].first_where(other => other.texts() == texts)?.line
    }

    invariant repeats == range_list(0, at).filter_map(i => repeat_at(i, rows))

    texts = row.texts()
    if first_lines.get(texts) is some(first_line) {
      if row.facts() is not none { repeats.push(Repeat { line: row.line, first_line }) }
    } else {
      first_lines[texts] = row.line
    }
  }

  repeats
}

// A sale's row is a repeat if every cell, used or not, has the same text as in an earlier row.
spec fn repeat_at(at: Int, rows: [Entry]) -> Repeat? {
  row = try rows.get(at)
  _ = try row.facts()
  first = try rows[..at].first_where(other => other.texts() == row.texts())
  Repeat { line: row.line, first_line: first.line }
}

// The first line that's a header or a sale settles it. Counting separators, as the guess does,
// would let the commas in one sale's neighborhood change how all the others are read.
fn separator_of(text: Str) -> Separator {
  lines = text.lines()
  for line in lines[..min(lines.size, lines_tried)] {
    for separator in separators {
      if is_header_or_sale(line, separator) { return separator }
    }
  }

  csv.guess_separator(text)
}

fn is_header_or_sale(line: Str, separator: Separator) -> Bool {
  rows = rows_of(line, separator) catch _ { return false }
  first = rows.first() else return false
  named = header.format_named_by(first, separator) catch _ { return false }
  named is not none or is_sale(first.cells, Format.usual(separator))
}

// Two stray quotes, such as ditto marks, make one cell of all the lines between them. A note may
// have several lines too, so this looks for lines that would be sales if the quotes were just text.
fn hides_a_sale(row: Row, format: Format) -> Bool {
  for at, cell in row.cells {
    if cell.lines.is_empty() { continue }

    lines = cell.lines.map(line => cells_between(line, format.separator))
    if lines.any(cells => is_sale(cells, format)) { return true }

    // The numbers after a real note can pass for a sale, but they're in the wrong columns.
    first = lines[0]
    last = lines[lines.size - 1]
    ends_another_row = last.size > at or row.cells.size > format.width
    if ends_another_row
        and is_sale(row.cells[..at] + first, format)
        and is_sale(last + row.cells[at + 1..], format) {
      return true
    }
  }

  false
}

fn cells_between(line: Str, separator: Separator) -> List<Cell> {
  line.split(separator).list().map(piece => Cell { text: unicode.trim(piece) })
}

fn is_sale(cells: [Cell], format: Format) -> Bool {
  _ = read_facts(cells, format) catch _ { return false }
  true
}

fn read_facts(cells: [Cell], format: Format) -> Facts fails BadRow {
  // An extra cell usually means that a price such as 412,000 was cut in two.
  if cells.size > format.width {
    advice = if format.separator == ',' {
      " Put quotes around any cell that has a comma."
    } else {
      ""
    }

    fail BadRow { reason: "It has {cells.size} cells, and should have {format.width}.{advice}" }
  }

  if format.separator == ',' and cut_number(cells, format) is some(number) {
    fail BadRow { reason: "“{number}” may be one number. If so, put quotes around it." }
  }

  area = Area.of(whole_number(cells, format, :area)) else fail out_of_range(:area, "1 to 100,000")
  age = read_age(cells, format)
  rooms = Rooms.of(whole_number(cells, format, :rooms)) else fail out_of_range(:rooms, "0 to 100")
  neighborhood = unicode.words(filled_cell(cells, format, :neighborhood)).join(" ")
  price = Price.of(whole_number(cells, format, :price))
    else fail out_of_range(:price, "$1 to $999,999,999")
  Facts {
    home: Home { area, age, rooms, neighborhood },
    price,
    date: typed_date.read(format.cell(cells, :date)),
    address: format.cell(cells, :address),
  }
}

fn read_age(cells: [Cell], format: Format) -> Age fails BadRow {
  if format.has(:age) {
    return Age.of(whole_number(cells, format, :age))
      else fail out_of_range(:age, "0 to 1,000 years")
  }

  cell = filled_cell(cells, format, :date)
  date = typed_date.read(cell) else fail BadRow {
    reason: "Its date, “{cell}”, can't be read as a day {typed_date.years}, so its age isn't known.",
  }

  built = whole_number(cells, format, :built)
  age_when_sold(date.year, built) else fail BadRow {
    reason: "It was built in {built} and sold in {date.year}, but the age should be from 0 to 1,000 years.",
  }
}

// A new home may be sold in the year before it's finished.
fn age_when_sold(year: time.Year, built: Int) -> Age? {
  claim (result is not none) == (-1 <= year - built <= 1_000)
  claim if result is some(age) { age == max(0, year - built) }

  if built == year + 1 { 0 } else { Age.of(year - built) }
}

// A number that's cut at its comma pushes the cells along, which the count of them won't show if
// the row leaves off a last column such as notes. This looks at the one row, since judging it by
// the others would give a say to sales that are held aside.
fn cut_number(cells: [Cell], format: Format) -> Text? {
  needed = Column.all.filter_map(column => if format.needs(column) {
    format.position(column)
  } else {
    none
  })

  if needed.any(at => at >= cells.size - 1) { return none }

  (area, price) = (try format.position(:area), try format.position(:price))
  if joined(cells, area) is some((text, number)) and Area.of(number) is not none { return text }
  if joined(cells, price) is some((text, _)) { return text }

  // The price's cell may also be the end of a number that isn't used, such as a list price.
  if price == 0 or needed.has(price - 1) { return none }
  joined(cells, price - 1)?.0
}

// A cell and the next, if with a comma between them they're a number. A cell in quotes is whole, so
// it's never a piece of one.
fn joined(cells: [Cell], at: Size) -> (Text, Int)? {
  if cells[at].is_quoted or cells[at + 1].is_quoted { return none }

  text = "{cells[at].text},{cells[at + 1].text}"
  (text, try typed_number.read(text)?.round().to_int())
}

fn filled_cell(cells: [Cell], format: Format, column: Column) -> Text fails BadRow {
  cell = format.cell(cells, column)
  if cell.is_empty() { fail BadRow { reason: "It has no {column.label}." } }
  cell
}

fn whole_number(cells: [Cell], format: Format, column: Column) -> Int fails BadRow {
  cell = filled_cell(cells, format, column)
  typed_number.read(cell)?.round().to_int()
    else fail BadRow { reason: "Its {column.label}, “{cell}”, can't be read as a number." }
}

fn out_of_range(column: Column, range: Str) -> BadRow {
  BadRow { reason: "The {column.label} should be from {range}." }
}

fn has_fraction(cells: [Cell], format: Format) -> Bool {
  [Column.area, Column.age, Column.rooms, Column.built].any(column => {
    typed_number.read(format.cell(cells, column)) is some(number) and number != number.round()
  })
}

// Each thing that a sale has is from the cell under the header that the dialog names for it, and
// the dialog names one for each.
pub proof fn named_columns_are_read(above: Header, entry: Entry) {
  require entry.format == above.format

  claim if above.used() returns used and entry.facts() is some(facts) {
    (every named in used {
      above.format.position(named.column) is some(at)
        and named.name == above.name_at(at)
        and is_from(text_at(entry.cells, at), named.column, facts)
    })
      and every column: Column {
        if is_known(column, facts) {
          any named in used { named.column == column }
        }
      }
  }
}

// A sale doesn't keep its year built, so this says nothing of that.
spec fn is_from(cell: Text, column: Column, facts: Facts) -> Bool {
  number = typed_number.read(cell)?.round().to_int()
  match column {
    :area => number == facts.home.area
    :age => number == facts.home.age
    :rooms => number == facts.home.rooms
    :price => number == facts.price
    :neighborhood => facts.home.neighborhood == unicode.words(cell).join(" ")
    :date => facts.date == typed_date.read(cell)
    :address => facts.address == cell
    :built => true
  }
}

spec fn is_known(column: Column, facts: Facts) -> Bool {
  match column {
    :date => facts.date is not none
    :address => not facts.address.is_empty()
    :age | :built => false
    else => true
  }
}

// A row of a CSV file gives the same sale as it would between tabs, where no comma can cut a
// number, unless two cells side by side have no quotes and could be one number.
pub proof fn quoted_cells_are_whole(row: Entry) {
  require every at in 1..row.cells.size {
    row.cells[at - 1].is_quoted
      or row.cells[at].is_quoted
      or not are_one_number(row.cells[at - 1].text, row.cells[at].text)
  }

  claim Entry { ..row, format: Format { ..row.format, separator: ',' } }.facts()
    == Entry { ..row, format: Format { ..row.format, separator: '\t' } }.facts()
}

spec fn are_one_number(first: Str, second: Str) -> Bool {
  text = "{first},{second}"
  text.size <= Size.max_items() and typed_number.read(text) is not none
}

// Rewrite the row of any sale that's held aside as any other sale, and the tree stays as it was.
pub proof fn held_rows_have_no_say(a: [Entry], b: [Entry], settings: Settings) {
  require a.size == b.size

  claim if read_rows(a) returns before
      and read_rows(b) returns after
      and held_ids(before.sales.size, settings) returns held
      and differ_only_in(held, a, b)
      and Study.of(before.sales, settings) returns first
      and Study.of(after.sales, settings) returns second {
    first?.tree == second?.tree and first?.steps == second?.steps
  }

  if read_rows(a) returns before
      and read_rows(b) returns after
      and held_ids(before.sales.size, settings) returns held
      and differ_only_in(held, a, b) {
    reads_the_same(held, a, b)
    study.held_sales_have_no_say(before.sales, after.sales, settings, :lot)
  }
}

// Two rows may differ only if both are sales, and their id is one of these.
spec fn differ_only_in(ids: Set<Int>, a: [Entry], b: [Entry]) -> Bool {
  a.size == b.size and every i in 0..a.size {
    (a[i].cells == b[i].cells and a[i].format == b[i].format)
      or (a[i].facts() is not none
        and b[i].facts() is not none
        and any id in ids { id == a[..i].filter_map(row => row.facts()).size + 1 })
  }
}
