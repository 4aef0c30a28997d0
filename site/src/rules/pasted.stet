// Reads the sales that an analyst pastes from a spreadsheet or a CSV file.
import csv { Separator }
import time { Date }
import unicode
import ./paste/columns { Column, Name }
import ./paste/units { Unit }
import ./sale { Age, Area, Home, Price, Rooms, Sale }
import ./study { Settings, Study, held_ids }
import ./typed_date
import ./typed_number

part proofs/pasted

// The page grows the whole tree before it draws, and with more sales than this it would seem to
// hang.
pub const most_sales = 10_000

pub data Problem { line: Int, reason: Text }
pub data Repeat { line: Int, first_line: Int }

// The header on `line`. `taken` has the cell that names each column that's read, and `unused` has
// the others that aren't blank.
pub data Layout { line: Int, taken: List<Taken>, unused: List<Text> }
pub data Taken { column: Column, at: Size, name: Text }

// `rounded` counts the sales that had a fraction of a room, a year or a square foot. `choices` has
// a sentence for each column that was picked from several. `undated` has the line of each sale
// that has no date, if there's a column for them. `assumed` has the order of the columns if the
// first row isn't a header, and `layouts` has each header that differs from the one above it.
pub data Reading {
  sales: List<Sale> = [],
  skipped: List<Problem> = [],
  repeats: List<Repeat> = [],
  rounded: Int = 0,
  choices: List<Text> = [],
  has_dates: Bool = false,
  undated: List<Int> = [],
  assumed: List<Column> = [],
  layouts: List<Layout> = [],
}

// Why none of the text can be used.
pub data Unreadable { reason: Text }

// If a cell has several lines, `lines` has them, with its quotes and spaces left on.
data Cell { text: Text, is_quoted: Bool = false, lines: List<Text> = [] }
data Row { line: Int, cells: List<Cell>, places: Places = Places {} }
data BadRow { reason: Text }

// Where a row's date and address are. Tables that are pasted together needn't agree on that, so it
// goes by the nearest header above the row.
data Places { date: Size? = none, address: Size? = none }

// All that a row says about its sale.
data Facts { home: Home, price: Price, date: Date?, address: Text }

// Where each Column is in a row, if a sale needs it, and how many cells a row may have.
data Header { positions: List<Size?>, width: Size, choices: List<Text> = [] }
  where positions.size == Column.all.size

const usual_header = Header { positions: [0, 1, 2, 3, 4, none, none, none], width: 5 }

const separators: List<Separator> = [',', '\t', ';', '|']
const lines_tried = 20

// A sale may have a word or two such as "Suburb" among its cells.
const fewest_names_in_header = 3

pub fn read(text: Str) -> Reading fails Unreadable {
  // Whatever the text, no date that can only be a placeholder reaches a sale.
  claim if succeeds {
    every sold in result.sales {
      if sold.date is some(date) { 1_971 <= date.year <= 2_068 }
    }
  }

  separator = separator_of(text)
  var rows = rows_of(text, separator)
  first = rows.first() else return Reading {}
  named = header_in(first.names())
  header = named else usual_header

  var places = Places {}, choices = Set.of(header.choices), layouts = List<Layout>()
  for edit row in rows {
    refuse_stray_quotes(row, header, separator)
    if is_usable_header(row, header) {
      places = places_in(row, header, edit choices)
      layout = layout_of(row, header, places)
      if layouts.last()?.taken != layout.taken or layouts.last()?.unused != layout.unused {
        layouts.push(layout)
      }
    }

    row.places = places
  }

  under_header = rows[if named is none { 0 } else { 1 }..]
  reading = read_rows(under_header, header, separator)
  if reading.sales.size > most_sales {
    fail Unreadable {
      reason: "That's {reading.sales.size.with_commas()} sales, and the page takes up to {most_sales.with_commas()}.",
    }
  }

  has_dates = rows.any(row => row.places.date is not none)
  Reading {
    ..reading,
    repeats: repeats_in(under_header, header, separator),
    choices: choices.keys(),
    has_dates,
    undated: if has_dates { reading.undated } else { [] },
    assumed: if named is none { header.columns_in_order() } else { [] },
    layouts,
  }
}

// Leaving out such a row wouldn't be enough, since other sales would be lost.
fn refuse_stray_quotes(row: Row, header: Header, separator: Separator) fails Unreadable {
  if hides_a_sale(row, header, separator) {
    fail Unreadable {
      reason: "A quote in the row on line {row.line} runs on over several lines, and hides a sale. Remove that quote.",
    }
  }
}

// Refuses a header under which the sales would be misread.
fn is_usable_header(row: Row, header: Header) -> Bool fails Unreadable {
  // A row that has a price is no header.
  if typed_number.read(header.cell(row.cells, :price)) is not none { return false }

  names = row.names()
  if header.is_named_by(names) {
    refuse_other_units(row, header)
    return true
  }

  if header.shares_several_names(names) {
    fail Unreadable {
      reason: "Line {row.line} is a header, and its columns differ from those above it. Paste one table, with its header in the first row.",
    }
  }

  false
}

fn places_in(header_row: Row, header: Header, edit choices: Set<Text>) -> Places {
  names = header_row.names()
  for column in Column.all.filter(column => not column.is_basic) {
    // Beside an age, the year built isn't read.
    if column is :built and not header.needs(column) { continue }
    if column.choice_among(names) is some(choice) { choices.add(choice) }
  }

  Places { date: Column.date.position_in(names), address: Column.address.position_in(names) }
}

fn layout_of(header_row: Row, header: Header, places: Places) -> Layout {
  claim every used in result.taken {
    header.source(used.column, places) == used.at
      and used.name == text_at(header_row.cells, used.at)
  }

  claim every column: Column {
    header.source(column, places) is none or any used in result.taken { used.column == column }
  }

  // No header goes unmentioned.
  claim every at, cell in header_row.cells {
    cell.text.is_empty()
      or result.unused.has(cell.text)
      or any used in result.taken { used.at == at }
  }

  cells = header_row.cells
  taken = Column.all.filter_map(column => {
    at = try header.source(column, places)
    Taken { column, at, name: text_at(cells, at) }
  })

  var unused = List<Text>()
  for at, cell in cells {
    if not (cell.text.is_empty() or taken.any(used => used.at == at)) { unused.push(cell.text) }
  }

  Layout { line: header_row.line, taken, unused }
}

// The row is a header, though it needn't be the first.
fn refuse_other_units(row: Row, header: Header) fails Unreadable {
  for unit in Unit.all {
    name = header.cell(row.cells, unit.column)
    if not unit.allows(name) {
      fail Unreadable {
        reason: "The header “{name}” on line {row.line} may give another unit, but the {unit.column.label} has to be in {unit.label}. "
          + "Rename the column once its numbers are in {unit.label}.",
      }
    }
  }
}

// What one row says, if it can be read.
fn sale_in(row: Row, header: Header, separator: Separator) -> Facts? {
  read_facts(row, header, separator) catch _ { return none }
}

fn read_facts(row: Row, header: Header, separator: Separator) -> Facts fails BadRow {
  (home, price) = read_sale(row.cells, header, separator)
  date = typed_date.read(text_at(row.cells, row.places.date))
  Facts { home, price, date, address: text_at(row.cells, row.places.address) }
}

spec fn facts_of(sold: Sale) -> Facts {
  Facts { home: sold.home, price: sold.price, date: sold.date, address: sold.address }
}

fn read_rows(rows: [Row], header: Header, separator: Separator) -> Reading {
  // A sale comes from its own row alone, and no other row can change it or have it left out.
  claim result.sales.map(facts_of) == rows.filter_map(row => sale_in(row, header, separator))
  claim every i, sold in result.sales { sold.id == i + 1 and sold.sold_for == sold.price }

  // No row is dropped without a word.
  claim result.sales.size + result.skipped.size == rows.size

  // Nor is any sale left undated without one.
  claim result.undated == rows.filter_map(row => line_if_undated(row, header, separator))

  var reading = Reading {}
  for at, row in rows {
    invariant reading.sales.map(facts_of)
      == rows[..at].filter_map(other => sale_in(other, header, separator))
    invariant reading.undated
      == rows[..at].filter_map(other => line_if_undated(other, header, separator))

    Facts { home, price, date, address } = read_facts(row, header, separator) catch problem {
      reading.skipped.push(Problem { line: row.line, reason: problem.reason })
      continue
    }

    reading.sales.push(Sale {
      id: reading.sales.size + 1,
      home,
      price,
      sold_for: price,
      date,
      address,
    })

    if date is none { reading.undated.push(row.line) }
    if has_fraction(row.cells, header) { reading.rounded += 1 }
  }

  reading
}

spec fn line_if_undated(row: Row, header: Header, separator: Separator) -> Int? {
  facts = try sale_in(row, header, separator)
  if facts.date is none { row.line } else { none }
}

fn repeats_in(rows: [Row], header: Header, separator: Separator) -> List<Repeat> {
  // Every repeat is listed, in order, and no other row is.
  claim result == range_list(0, rows.size).filter_map(at => repeat_at(at, rows, header, separator))

  var first_lines = Map<List<Text>, Int>(), repeats = List<Repeat>()
  for at, row in rows {
    invariant every texts: List<Text> {
      first_lines.get(texts) == rows[..at].first_where(other => header.texts(other) == texts)?.line
    }

    invariant repeats == range_list(0, at).filter_map(i => repeat_at(i, rows, header, separator))

    texts = header.texts(row)
    if first_lines.get(texts) is some(first_line) {
      if sale_in(row, header, separator) is not none {
        repeats.push(Repeat { line: row.line, first_line })
      }
    } else {
      first_lines[texts] = row.line
    }
  }

  repeats
}

// A sale's row is a repeat if every cell, used or not, has the same text as in an earlier row.
spec fn repeat_at(at: Int, rows: [Row], header: Header, separator: Separator) -> Repeat? {
  row = try rows.get(at)
  _ = try sale_in(row, header, separator)
  first = try rows[..at].first_where(other => header.texts(other) == header.texts(row))
  Repeat { line: row.line, first_line: first.line }
}

// The first line that's a header or a sale settles it. Counting separators, as the guess does,
// would let the commas in one sale's neighborhood change how all the others are read.
fn separator_of(text: Str) -> Separator {
  lines = text.lines()
  for line in lines[..min(lines.size, lines_tried)] {
    for separator in separators {
      if is_header_or_sale(line, separator) { return separator }
    }
  }

  csv.guess_separator(text)
}

fn is_header_or_sale(line: Str, separator: Separator) -> Bool {
  rows = rows_of(line, separator) catch _ { return false }
  first = rows.first() else return false
  named = header_in(first.names()) catch _ { return false }
  named is not none or is_sale(first.cells, usual_header, separator)
}

// The rows that have something in them.
fn rows_of(text: Str, separator: Separator) -> List<Row> fails Unreadable {
  repaired =
    csv.repair(text, separator, csv.Leniency { quotes: :allow_stray, trim_around_quotes: true })

  // The reader takes off a cell's quotes, and doesn't say that it had any. With each quote tripled,
  // it finds the same cells and leaves one quote at each end.
  tripled = repaired.replace(`"`, `"""`)
  var reader = csv.reader(tripled, separator), rows = List<Row>()
  loop {
    has_row = reader.next() catch problem {
      fail Unreadable { reason: "Line {problem.line} can't be read: {problem.kind.message()}." }
    }

    if not has_row { return rows }

    cells = reader.row.map(cell_from_tripled)
    if cells.any(cell => not cell.text.is_empty()) { rows.push(Row { line: reader.line, cells }) }
  }
}

fn cell_from_tripled(text: Str) -> Cell {
  inside = text.strip_prefix(`"`)?.strip_suffix(`"`) else return Cell { text: unicode.trim(text) }
  lines: List<Text> = if text.has('\n') or text.has('\r') {
    text.replace("\r", "\n").lines().map(line => Text(line))
  } else {
    []
  }

  Cell { text: unicode.trim(inside.replace(`"""`, `"`)), is_quoted: true, lines }
}

// Two stray quotes, such as ditto marks, make one cell of all the lines between them. A note may
// have several lines too, so this looks for lines that would be sales if the quotes were just text.
fn hides_a_sale(row: Row, header: Header, separator: Separator) -> Bool {
  for at, cell in row.cells {
    if cell.lines.is_empty() { continue }

    lines = cell.lines.map(line => cells_between(line, separator))
    if lines.any(cells => is_sale(cells, header, separator)) { return true }

    // The numbers after a real note can pass for a sale, but they're in the wrong columns.
    first = lines[0]
    last = lines[lines.size - 1]
    ends_another_row = last.size > at or row.cells.size > header.width
    if ends_another_row
        and is_sale(row.cells[..at] + first, header, separator)
        and is_sale(last + row.cells[at + 1..], header, separator) {
      return true
    }
  }

  false
}

fn cells_between(line: Str, separator: Separator) -> List<Cell> {
  line.split(separator).list().map(piece => Cell { text: unicode.trim(piece) })
}

fn is_sale(cells: [Cell], header: Header, separator: Separator) -> Bool {
  _ = read_sale(cells, header, separator) catch _ { return false }
  true
}

fn Row.names(self) -> List<Name> { @cells.map(cell => Name(cell.text)) }

// Returns none if the row is a sale and not a header.
fn header_in(names: [Name]) -> Header? fails Unreadable {
  if names.any(name => typed_number.read(name.text) is not none)
      and names.count(name => usual_header.knows(name)) < 2 {
    return none
  }

  var header = Header {
    positions: Column.all.map(column => column.position_in(names)),
    width: names.size,
  }

  for column in Column.all {
    if not header.needs(column) {
      header.positions[Int(column)] = none
    } else if header.position(column) is none {
      if column is not :age {
        fail Unreadable { reason: missing(column, names) + rates_in(names) }
      }
    } else if column.is_basic {
      refuse_twins(column, names)
      if column.choice_among(names) is some(choice) { header.choices.push(choice) }
    }
  }

  header
}

fn refuse_twins(column: Column, names: [Name]) fails Unreadable {
  [best, rival, ..] = column.candidates(names).map(at => names[at]) else return
  if best.plain == rival.plain {
    fail Unreadable {
      reason: "Both “{best.text}” and “{rival.text}” could be the {column.label}. Rename or remove one of them.",
    }
  }
}

fn missing(column: Column, names: [Name]) -> Text {
  if column.is_basic {
    return "The first row has no column called “{column.label}”."
  }

  instead = if Column.built.position_in(names) is not none {
    "a sale date to go with the year built"
  } else if Column.date.position_in(names) is not none {
    "a year built to go with the sale date"
  } else {
    "a sale date and a year built"
  }

  "The first row has no column called “age”. Add an age column, or {instead}."
}

fn rates_in(names: [Name]) -> Text {
  rates = columns.rates_among(names).map(name => "“{name.text}”")
  match rates.size {
    0 => ""
    1 => " {rates[0]} was passed over as a rate. If it isn't one, rename it."
    else => " {rates.join(" and ")} were passed over as rates. Rename any that isn't one."
  }
}

// Whether a sale's figures depend on where the column is. With no age column, the age is worked out
// from the date and the year built.
fn Header.needs(self, column: Column) -> Bool {
  column.is_basic or (column is :date | :built and @position(:age) is none)
}

// Whether the row has every column that a sale needs just where this header has it.
fn Header.is_named_by(self, names: [Name]) -> Bool {
  Column.all.all(column => not @needs(column) or column.position_in(names) == @position(column))
}

fn Header.shares_several_names(self, names: [Name]) -> Bool {
  // "3 beds" and "District 5" aren't names of columns.
  known = names.count(
    name => not name.text.cut('(').0.bytes.any(byte => byte.is_digit()) and @knows(name)
  )
  known >= fewest_names_in_header
}

// No paste is refused over a column that it does without.
fn Header.knows(self, name: Name) -> Bool {
  Column.all.any(column => @needs(column) and column.is_suggested_by(name))
}

fn Header.position(self, column: Column) -> Size? { @positions[Int(column)] }

// Where a column is read from, if it's read at all.
fn Header.source(self, column: Column, places: Places) -> Size? {
  match column {
    :date => places.date
    :address => places.address
    else => @position(column)
  }
}

fn Header.columns_in_order(self) -> List<Column> {
  Column.all
    .filter(column => @position(column) is not none)
    .sorted_by(column => @position(column) else 0)
}

fn Header.cell(self, cells: [Cell], column: Column) -> Text { text_at(cells, @position(column)) }

fn text_at(cells: [Cell], position: Size?) -> Text {
  cells.get(position else return "")?.text else ""
}

// A row may leave off its last cells, which are then taken to be empty.
fn Header.texts(self, row: Row) -> List<Text> {
  List.filled_by(max(@width, row.cells.size), at => row.cells.get(at)?.text else "")
}

fn read_sale(cells: [Cell], header: Header, separator: Separator) -> (Home, Price) fails BadRow {
  // An extra cell usually means that a price such as 412,000 was cut in two.
  if cells.size > header.width {
    advice = if separator == ',' { " Put quotes around any cell that has a comma." } else { "" }
    fail BadRow { reason: "It has {cells.size} cells, and should have {header.width}.{advice}" }
  }

  if separator == ',' and cut_number(cells, header) is some(number) {
    fail BadRow { reason: "“{number}” may be one number. If so, put quotes around it." }
  }

  area = Area.of(whole_number(cells, header, :area)) else fail out_of_range(:area, "1 to 100,000")
  age = read_age(cells, header)
  rooms = Rooms.of(whole_number(cells, header, :rooms)) else fail out_of_range(:rooms, "0 to 100")
  neighborhood = unicode.words(filled_cell(cells, header, :neighborhood)).join(" ")
  price = Price.of(whole_number(cells, header, :price))
    else fail out_of_range(:price, "$1 to $999,999,999")
  (Home { area, age, rooms, neighborhood }, price)
}

fn read_age(cells: [Cell], header: Header) -> Age fails BadRow {
  if header.position(:age) is not none {
    return Age.of(whole_number(cells, header, :age))
      else fail out_of_range(:age, "0 to 1,000 years")
  }

  cell = filled_cell(cells, header, :date)
  date = typed_date.read(cell) else fail BadRow {
    reason: "Its date, “{cell}”, can't be read as a day {typed_date.years}, so its age isn't known.",
  }

  built = whole_number(cells, header, :built)
  age_when_sold(date.year, built) else fail BadRow {
    reason: "It was built in {built} and sold in {date.year}, but the age should be from 0 to 1,000 years.",
  }
}

// A new home may be sold in the year before it's finished.
fn age_when_sold(year: time.Year, built: Int) -> Age? {
  claim (result is not none) == (-1 <= year - built <= 1_000)
  claim if result is some(age) { age == max(0, year - built) }

  if built == year + 1 { 0 } else { Age.of(year - built) }
}

// A number that's cut at its comma pushes the cells along, which the count of them won't show if
// the row leaves off a last column such as notes. This looks at the one row, since judging it by
// the others would give a say to sales that are held aside.
fn cut_number(cells: [Cell], header: Header) -> Text? {
  if header.positions.any(position => position is some(at) and at >= cells.size - 1) { return none }

  (area, price) = (try header.position(:area), try header.position(:price))
  if joined(cells, area) is some((text, number)) and Area.of(number) is not none { return text }
  if joined(cells, price) is some((text, _)) { return text }

  // The price's cell may also be the end of a number that isn't used, such as a list price.
  if price == 0 or header.positions.has(price - 1) { return none }
  joined(cells, price - 1)?.0
}

// A cell and the next, if with a comma between them they're a number. A cell in quotes is whole, so
// it's never a piece of one.
fn joined(cells: [Cell], at: Size) -> (Text, Int)? {
  if cells[at].is_quoted or cells[at + 1].is_quoted { return none }

  text = "{cells[at].text},{cells[at + 1].text}"
  (text, try typed_number.read(text)?.round().to_int())
}

fn filled_cell(cells: [Cell], header: Header, column: Column) -> Text fails BadRow {
  cell = header.cell(cells, column)
  if cell.is_empty() { fail BadRow { reason: "It has no {column.label}." } }
  cell
}

fn whole_number(cells: [Cell], header: Header, column: Column) -> Int fails BadRow {
  cell = filled_cell(cells, header, column)
  typed_number.read(cell)?.round().to_int()
    else fail BadRow { reason: "Its {column.label}, “{cell}”, can't be read as a number." }
}

fn out_of_range(column: Column, range: Str) -> BadRow {
  BadRow { reason: "The {column.label} should be from {range}." }
}

fn has_fraction(cells: [Cell], header: Header) -> Bool {
  [Column.area, Column.age, Column.rooms, Column.built].any(column => {
    typed_number.read(header.cell(cells, column)) is some(number) and number != number.round()
  })
}

// Each thing that a sale has is from the cell under the header that the dialog names for it, and
// the dialog names one for each.
pub proof fn named_columns_are_read(names: Row, row: Row, header: Header, separator: Separator) {
  claim if layout_of(names, header, row.places) returns layout
      and sale_in(row, header, separator) is some(facts) {
    (every used in layout.taken {
      used.name == text_at(names.cells, used.at)
        and is_from(text_at(row.cells, used.at), used.column, facts)
    })
      and every column: Column {
        if is_known(column, facts) {
          any used in layout.taken { used.column == column }
        }
      }
  }
}

// A sale doesn't keep its year built, so this says nothing of that.
spec fn is_from(cell: Text, column: Column, facts: Facts) -> Bool {
  number = typed_number.read(cell)?.round().to_int()
  match column {
    :area => number == facts.home.area
    :age => number == facts.home.age
    :rooms => number == facts.home.rooms
    :price => number == facts.price
    :neighborhood => facts.home.neighborhood == unicode.words(cell).join(" ")
    :date => facts.date == typed_date.read(cell)
    :address => facts.address == cell
    :built => true
  }
}

spec fn is_known(column: Column, facts: Facts) -> Bool {
  match column {
    :date => facts.date is not none
    :address => not facts.address.is_empty()
    :age | :built => false
    else => true
  }
}

// A row of a CSV file gives the same sale as it would between tabs, where no comma can cut a
// number, unless two cells side by side have no quotes and could be one number.
pub proof fn quoted_cells_are_whole(row: Row, header: Header) {
  require every at in 1..row.cells.size {
    row.cells[at - 1].is_quoted
      or row.cells[at].is_quoted
      or not are_one_number(row.cells[at - 1].text, row.cells[at].text)
  }

  claim sale_in(row, header, ',') == sale_in(row, header, '\t')
}

spec fn are_one_number(first: Str, second: Str) -> Bool {
  text = "{first},{second}"
  text.size <= Size.max_items() and typed_number.read(text) is not none
}

// Rewrite the row of any sale that's held aside as any other sale, and the tree stays as it was.
pub proof fn held_rows_have_no_say(
  a: [Row],
  b: [Row],
  header: Header,
  separator: Separator,
  settings: Settings,
) {
  require a.size == b.size

  claim if read_rows(a, header, separator) returns before
      and read_rows(b, header, separator) returns after
      and held_ids(before.sales.size, settings) returns held
      and differ_only_in(held, a, b, header, separator)
      and Study.of(before.sales, settings) returns first
      and Study.of(after.sales, settings) returns second {
    first?.tree == second?.tree and first?.steps == second?.steps
  }

  if read_rows(a, header, separator) returns before
      and read_rows(b, header, separator) returns after
      and held_ids(before.sales.size, settings) returns held
      and differ_only_in(held, a, b, header, separator) {
    reads_the_same(held, a, b, header, separator)
    study.held_sales_have_no_say(before.sales, after.sales, settings, :lot)
  }
}

// Two rows may differ only if both are sales, and their id is one of these.
spec fn differ_only_in(
  ids: Set<Int>,
  a: [Row],
  b: [Row],
  header: Header,
  separator: Separator,
) -> Bool {
  a.size == b.size and every i in 0..a.size {
    (a[i].cells == b[i].cells and a[i].places == b[i].places)
      or (sale_in(a[i], header, separator) is not none
        and sale_in(b[i], header, separator) is not none
        and any id in ids {
          id == a[..i].filter_map(row => sale_in(row, header, separator)).size + 1
        })
  }
}
