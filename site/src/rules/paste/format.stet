// How the rows under a header are to be read.
import csv { Separator }
import ./cells { Cell, text_at }
import ./columns { Column }

// `positions` has where each Column is in a row, if it's read. A row may have up to `width` cells.
pub data Format { separator: Separator, width: Size, positions: List<Size?> }
  where positions.size == Column.all.size

// What's assumed if the first row isn't a header.
pub fn Format.usual(separator: Separator) -> Format {
  Format { separator, width: 5, positions: [0, 1, 2, 3, 4, none, none, none] }
}

pub fn Format.position(self, column: Column) -> Size? { @positions[Int(column)] }

pub fn Format.has(self, column: Column) -> Bool { @position(column) is not none }

// Whether a sale's figures depend on where the column is. With no age column, the age is worked out
// from the date and the year built.
pub fn Format.needs(self, column: Column) -> Bool {
  column.is_basic or (column is :date | :built and not @has(:age))
}

pub fn Format.needs_any_cell(self, is_wanted: fn(Size) -> Bool) -> Bool {
  Column.all.any(column => @position(column) is some(at) and is_wanted(at) and @needs(column))
}

// This is empty if the column isn't read, or if the row leaves it off.
pub fn Format.cell(self, cells: [Cell], column: Column) -> Text {
  text_at(cells, @position(column))
}

pub fn Format.columns_in_order(self) -> List<Column> {
  Column.all.filter(column => @has(column)).sorted_by(column => @position(column) else 0)
}
