// Tells headers from other rows, and refuses those under which the sales would be misread.
import csv { Separator }
import ../typed_number
import ./cells { Row, Unreadable }
import ./columns { Column, Name }
import ./format { Format }
import ./units { Unit }

// A sale may have a word or two such as "Suburb" among its cells.
const fewest_names_in_header = 3

pub data Header { line: Int, names: List<Name>, format: Format }

// A column that's read, and what its header calls it.
pub data Named { column: Column, name: Text }

// The format that a paste's first row gives it. Returns none if that row isn't a header.
pub fn format_named_by(first: Row, separator: Separator) -> Format? fails Unreadable {
  (names, usual) = (names_in(first), Format.usual(separator))
  if names.any(name => typed_number.read(name.text) is not none)
      and names.count(name => is_known(name, usual)) < 2 {
    return none
  }

  format = Format { separator, width: names.size, positions: positions_in(names) }
  for column in Column.all.filter(column => format.needs(column)) {
    // Without an age column, it's the date or the year built that may be missing.
    if not format.has(column) and column is not :age {
      fail Unreadable { reason: missing(column, format) + passed_over(names) }
    }

    if column.is_basic { refuse_twins(column, names) }
  }

  format
}

// Returns none if the row isn't a header. One that is may move only the columns that a sale doesn't
// need from where `above` has them.
pub fn Header.of(row: Row, above: Format) -> Header? fails Unreadable {
  // The names that the dialog gives are the row's own cells.
  claim if succeeds and result is some(header) {
    header.names.size == row.cells.size
      and every at, cell in row.cells { header.name_at(at) == cell.text }
  }

  // A row that has a price is no header.
  if typed_number.read(above.cell(row.cells, :price)) is not none { return none }

  names = names_in(row)
  if agrees_with(names, above) {
    refuse_other_units(row, above)
    return Header {
      line: row.line,
      names,
      format: Format { ..above, positions: positions_in(names) },
    }
  }

  if names.count(name => not has_digit(name) and is_known(name, above)) >= fewest_names_in_header {
    fail Unreadable {
      reason: "Line {row.line} is a header, and its columns differ from those above it. Paste one table, with its header in the first row.",
    }
  }

  none
}

pub fn Header.name_at(self, at: Size) -> Text { @names.get(at)?.text else "" }

pub fn Header.used(self) -> List<Named> {
  claim every named in result {
    @format.position(named.column) is some(at) and named.name == @name_at(at)
  }

  claim every column: Column {
    not @format.has(column) or any named in result { named.column == column }
  }

  Column.all.filter_map(column => Named { column, name: @name_at(try @format.position(column)) })
}

// The names that aren't blank, and whose columns aren't read.
pub fn Header.unused(self) -> List<Text> {
  // No name goes unmentioned.
  claim every at, name in @names {
    name.text.is_empty()
      or result.has(name.text)
      or any column: Column { @format.position(column) == at }
  }

  var unused = List<Text>()
  for at, name in @names {
    is_read = Column.all.any(column => @format.position(column) == at)
    if not (name.text.is_empty() or is_read) { unused.push(name.text) }
  }

  unused
}

pub fn Header.says_the_same(self, other: Header) -> Bool {
  @format == other.format and @unused() == other.unused() and @used() == other.used()
}

fn names_in(row: Row) -> List<Name> { row.cells.map(cell => Name(cell.text)) }

fn positions_in(names: [Name]) -> List<Size?> {
  // Beside an age, the year built isn't read.
  has_age = Column.age.position_in(names) is not none
  Column.all.map(column => if column is :built and has_age {
    none
  } else {
    column.position_in(names)
  })
}

fn agrees_with(names: [Name], format: Format) -> Bool {
  Column.all.all(
    column => not format.needs(column) or column.position_in(names) == format.position(column)
  )
}

// No paste is refused over a column that it does without, so those columns' names don't count.
fn is_known(name: Name, format: Format) -> Bool {
  Column.all.any(column => format.needs(column) and column.is_suggested_by(name))
}

// "3 beds" and "District 5" aren't names of columns.
fn has_digit(name: Name) -> Bool { name.text.cut('(').0.bytes.any(byte => byte.is_digit()) }

fn missing(column: Column, format: Format) -> Text {
  if column.is_basic {
    return "The first row has no column called “{column.label}”."
  }

  instead = if format.has(:built) {
    "a sale date to go with the year built"
  } else if format.has(:date) {
    "a year built to go with the sale date"
  } else {
    "a sale date and a year built"
  }

  "The first row has no column called “age”. Add an age column, or {instead}."
}

fn passed_over(names: [Name]) -> Text {
  rates = columns.rates_among(names).map(name => "“{name.text}”")
  match rates.size {
    0 => ""
    1 => " {rates[0]} was passed over as a rate. If it isn't one, rename it."
    else => " {rates.join(" and ")} were passed over as rates. Rename any that isn't one."
  }
}

fn refuse_twins(column: Column, names: [Name]) fails Unreadable {
  [best, rival, ..] = column.candidates(names).map(at => names[at]) else return
  if best.plain == rival.plain {
    fail Unreadable {
      reason: "Both “{best.text}” and “{rival.text}” could be the {column.label}. Rename or remove one of them.",
    }
  }
}

fn refuse_other_units(row: Row, format: Format) fails Unreadable {
  for unit in Unit.all {
    name = format.cell(row.cells, unit.column)
    if not unit.allows(name) {
      fail Unreadable {
        reason: "The header “{name}” on line {row.line} may give another unit, but the {unit.column.label} has to be in {unit.label}. "
          + "Rename the column once its numbers are in {unit.label}.",
      }
    }
  }
}
