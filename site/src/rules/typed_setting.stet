// Reads the two number settings as a person or a report writes them, and says what each takes.
import unicode
import ./market { Change, change_of, most_tenths }
import ./split { MinLeaf }

pub const min_leaf_advice = "Enter a whole number, 1 or more."

pub fn read_min_leaf(text: Str) -> MinLeaf? { MinLeaf.of(try unicode.trim(text).to_int()) }

type Tenths = Decimal(1)

const limit: Text = Tenths.units(most_tenths).text().without_trailing_zeros()
pub const change_advice: Text = "Enter a number from −{limit} to {limit}, in tenths."

// Returns none unless it's a plain number that's a Change exactly, with no rounding, such as
// 6, +6.4 or −3.2%.
pub fn read_change(text: Str) -> Change? {
  trimmed = unicode.trim(text)
  number = (trimmed.strip_suffix("%") else trimmed).replace("−", "-").replace("–", "-")

  // A Decimal may have an exponent, which a plain number doesn't.
  if number.has('e') or number.has('E') { return none }
  change_of(try Tenths.read(number)?.units)
}
