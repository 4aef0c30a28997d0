// Reads a market change as a person or a report writes it, such as 6, +6.4 or −3.2%.
import unicode
import ./market { Change, change_of }

type Tenths = Decimal(1)

// Returns none unless it's a plain number that's a Change exactly, with no rounding.
pub fn read(text: Str) -> Change? {
  trimmed = unicode.trim(text)
  number = (trimmed.strip_suffix("%") else trimmed).replace("−", "-").replace("–", "-")

  // A Decimal may have an exponent, which a plain number doesn't.
  if number.has('e') or number.has('E') { return none }
  change_of(try Tenths.read(number)?.units)
}
