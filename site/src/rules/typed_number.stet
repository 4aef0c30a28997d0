// Reads a number as a spreadsheet or a person writes it, such as 1,450 or $412,000.00 or 1.2m.

// Returns none for anything unclear. That includes 1,45 and 350.000, which mean one thing in some
// countries and another here.
pub fn read(cell: Str) -> F64? {
  lowered = cell.trim().lower_ascii()
  bare = (lowered.strip_prefix("$") else lowered).trim()
  if bare.strip_suffix("k") is some(thousands) { return (try plain(thousands)) * 1_000.0 }
  if bare.strip_suffix("m") is some(millions) { return (try plain(millions)) * 1_000_000.0 }

  (whole, fraction) = bare.cut('.')
  if whole.size <= 3 and fraction?.size == 3 { return none }
  plain(bare)
}

fn plain(text: Str) -> F64? {
  (whole, fraction) = text.cut('.')
  if not is_grouped(whole) or not is_digits(fraction else "0") { return none }
  text.replace(",", "").to_float()
}

fn is_grouped(whole: Str) -> Bool {
  (first, some(rest)) = whole.cut(',') else return is_digits(whole)
  is_digits(first)
    and first.size <= 3
    and rest.split(',').all(group => is_digits(group) and group.size == 3)
}

fn is_digits(text: Str) -> Bool { text.size > 0 and text.bytes.all(byte => byte.is_digit()) }

test "the usual ways to write a number are read" {
  expect read("1450") == 1_450.0 and read(" 1,450 ") == 1_450.0 and read("85.5") == 85.5
  expect read("$412,000.00") == 412_000.0 and read("$ 1,200,000") == 1_200_000.0
  expect read("412K") == 412_000.0 and read("$1.125m") == 1_125_000.0
}

test "an unclear number is refused" {
  cell = each("", "$", "k", "-5", "1,45", "1234,567", "350.000", "1.2.3", "1e5", "NaN", "€90", "5.")
  expect read(cell) is none
}
