// Reads a date as an export writes it: 2026-03-04, 3/4/2026 or 3/4/26, and perhaps a time after it.
import time { Date }

// Two digits stand for a year from 1969 to 2068, as they do in POSIX.
const earliest_short_year = 69

// Outside these years, a date is an export's way of giving none, such as 1/1/1900 or 1/1/1970.
const first_year = 1_971
const last_year = 2_068
pub const years: Text = "from {first_year} to {last_year}"

// Returns none unless it's a real day of those years, in one of those forms.
pub fn read(cell: Str) -> Date? {
  date = try any_day(cell)
  if first_year <= date.year <= last_year { date } else { none }
}

fn any_day(cell: Str) -> Date? {
  (date, _) = cell.cut(' ')
  if date.split('-').list() is [year, month, day] {
    return Date.of(try number(year, 4, 4), try number(month, 1, 2), try number(day, 1, 2))
  }

  [month, day, year] = date.split('/').list() else return none
  Date.of(try full_year(year), try number(month, 1, 2), try number(day, 1, 2))
}

fn full_year(text: Str) -> Int? {
  short = number(text, 2, 2) else return number(text, 4, 4)
  if short >= earliest_short_year { 1_900 + short } else { 2_000 + short }
}

fn number(text: Str, fewest_digits: Size, most_digits: Size) -> Int? {
  if fewest_digits <= text.size <= most_digits { text.parse_digits(10) } else { none }
}

test "each way to write a date gives the same day" {
  cell = each("2026-03-04", "2026-3-4", "3/4/2026", "03/04/2026", "3/4/26")
  expect read(cell + each("", " 14:30", " 2:30 PM", " 5/6/2020")) == Date.parse("2026-03-04")
}

test "any day of any year is read back" (drawn: Date) {
  expect any_day("{drawn}") == drawn
  expect any_day("{drawn.month}/{drawn.day}/{drawn.year.zero_pad(4)}") == drawn
}

test "a year of two digits is from 1971 to 2068" {
  expect ["69", "70", "71", "99", "00", "68"].filter_map(year => read("1/1/{year}")?.year)
    == [1_971, 1_999, 2_000, 2_068]
}

test "a day that isn't real, or is in another form, isn't read" {
  expect read("2/29/24") == Date.parse("2024-02-29")
  cell = each(
    "",
    "2026-02-29",
    "25/03/2026",
    "4/31/26",
    "0/4/26",
    "3/0/26",
    "2026/03/04",
    "26-03-04",
    "3-4-2026",
    "3/4/202",
    "3/4/6",
    "3/4",
    "3/4/26/1",
    "+3/4/26",
    "2026-03-04T14:30",
    "March 4, 2026",
    "46085",
  )
  expect read(cell) is none
}
