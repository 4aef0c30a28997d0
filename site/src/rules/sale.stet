// What's known about a home, and what it sold for.
import fields
import time { Date }

pub type Area = Int where 1 <= it <= 100_000, "Enter a whole number from 1 to 100,000."
pub type Age = Int where 0 <= it <= 1_000, "Enter a whole number from 0 to 1,000."
pub type Rooms = Int where 0 <= it <= 100, "Enter a whole number from 0 to 100."
pub type Price = Int where 1 <= it <= highest_price

pub const highest_price = 999_999_999

// The area is in square feet, and the age is in years.
pub data Home { area: Area, age: Age, rooms: Rooms, neighborhood: Text }
pub Home is fields.Fields

// The id is the sale's place in the analyst's list, counting from 1. Prices are in dollars. The
// tree goes by `price`, which is what the home was sold for until that's adjusted for the market.
pub data Sale {
  key id: Int,
  home: Home,
  price: Price,
  sold_for: Price,
  date: Date? = none,
  address: Text = "",
}

pub Sale is fields.Fields

pub spec fn is_numbered(sales: [Sale]) -> Bool {
  every i, sold in sales { sold.id == i + 1 }
}

// Undated sales are the oldest, and in a tie the later row is newer.
pub spec fn is_newer(a: Sale, b: Sale) -> Bool {
  match (a.date, b.date) {
    (some(day), some(other)) =>
      day.day_number() > other.day_number() or (day == other and a.id > b.id)
    (some(_), none) => true
    (none, some(_)) => false
    (none, none) => a.id > b.id
  }
}

// Sorting by this puts the oldest first, as `is_newer` has them.
pub fn date_order(sold: Sale) -> (Int, Int) {
  (sold.date.map(date => Int(date.day_number())) else Int.min_value(), sold.id)
}

pub table Feature | label: Str {
  area            | "Floor area"
  age             | "Age"
  rooms           | "Rooms"
  neighborhood    | "Neighborhood"
}

pub spec fn price_sum(sales: [Sale]) -> Int { sales.sum(sale => sale.price) }

pub fn total_price(sales: [Sale]) -> Int {
  claim result == price_sum(sales)

  sales.sum(sale => Int(sale.price))
}

// Whether this is the sales' average price, to the nearest dollar.
pub spec fn is_average(price: Int, sales: [Sale]) -> Bool {
  2 * (price * sales.size - price_sum(sales)).abs() <= sales.size
}

// Half a dollar is rounded up.
pub spec fn average_of(sales: [Sale]) -> Int {
  opaque

  if sales.size == 0 { 0 } else { (2 * price_sum(sales) + sales.size) / (2 * sales.size) }
}

pub fn average_price(sales: [Sale]) -> Int {
  require sales.size > 0
  claim is_average(result, sales) and result == average_of(sales)

  (2 * total_price(sales) + sales.size) / (2 * sales.size)
}

// The names of the sales' neighborhoods, in alphabetical order and without repeats.
pub fn neighborhoods(sales: [Sale]) -> List<Text> {
  var names = List<Text>()
  for name in Set.of(sales.map(sale => sale.home.neighborhood)) { names.push(name) }
  names.sorted()
}
