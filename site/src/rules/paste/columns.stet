// The columns that a paste may have, and the names that a header may give them.

// Rows with no header have the basic columns, in this order. If a header has several of a column's
// names, the one that's listed first wins, and `weak_names` come last of all. Those are no sign
// that a row is a header, since pastes that are saved may have them anywhere.
pub table Column | label: Str     | is_basic: Bool | weak_names: Str | names: Str {
  area           | "floor area"   | true           | ""              | "floorarea livingarea squarefeet sqft sqftliving areasqft grlivarea totalsqft size area"
  age            | "age"          | true           | ""              | "age ageyears ageinyears houseage buildingage yearsold"
  rooms          | "rooms"        | true           | ""              | "rooms totalrooms numberofrooms bedrooms beds"
  neighborhood   | "neighborhood" | true           | "subdivision"   | "neighborhood neighbourhood district suburb location zipcode zip"
  price          | "price"        | true           | ""              | "saleprice soldprice sellingprice closeprice soldfor salesprice closingprice closedprice price"
  date           | "date"         | false          | ""              | "saledate closedate solddate datesold closingdate closeddate date"
  address        | "address"      | false          | ""              | "address streetaddress"
  built          | "year built"   | false          | ""              | "yearbuilt built"
}

// Every row without a price is searched for these, so they're split up once, at build time.
const ranked_names: List<List<Text>> = Column.all.map(column => {
  "{column.names} {column.weak_names}".words().list().map(name => Text(name))
})

// A cell of a row that may be a header. `plain` is spelled as in the table above, so for
// "Floor area (sq ft)" it's "floorarea".
pub data Name { text: Text, plain: Text }

pub fn Name.new(text: Str) -> Name {
  (name, _) = text.cut('(')
  Name { text, plain: name.lower_ascii().bytes.filter(byte => byte is 'a'..='z').utf8_lossy() }
}

fn Column.is_called(self, name: Name) -> Bool { ranked_names[Int(self)].has(name.plain) }

// Whether the name is a sign that its row is a header with this column.
pub fn Column.is_suggested_by(self, name: Name) -> Bool {
  @is_called(name) and not @weak_names.words().list().has(name.plain)
}

// The one with the best name comes first, and then the leftmost.
pub fn Column.candidates(self, names: [Name]) -> List<Size> {
  var found = List<Size>()
  for known in ranked_names[Int(self)] {
    for at, name in names {
      if name.plain == known and not @passes_over(name) { found.push(at) }
    }
  }

  found
}

pub fn Column.position_in(self, names: [Name]) -> Size? { @candidates(names).first() }

// What the analyst is told if several of a header's cells could name the column.
pub fn Column.choice_among(self, names: [Name]) -> Text? {
  fitting = @candidates(names).map(at => names[at])
  [best, rival, ..] = fitting else return none
  which = if best.plain == rival.plain { "the leftmost " } else { "" }
  others = fitting[1..].map(name => "“{name.text}”").join(" or ")
  "The {@label} column is {which}“{best.text}”, and not {others}."
}

// The cells that would have named a column, but for being rates.
pub fn rates_among(names: [Name]) -> List<Name> {
  names.filter(name => {
    Column.all.any(column => column.is_called(name) and column.passes_over(name))
  })
}

// A slash doesn't make a rate of "Zip (city/town)" or "Date (m/d/y)".
fn Column.passes_over(self, name: Name) -> Bool {
  self is :area | :age | :rooms | :price and is_rate(name.text)
}

// "Price (per sq ft)" isn't a price, and "$/sq ft" isn't an area. Nor is any other name that has
// both money and a unit of area.
fn is_rate(cell: Str) -> Bool {
  name = cell.lower_ascii()
  words = name.bytes.map(byte => if byte is 'a'..='z' { byte } else { ' ' })
  has_money = name.has('$') or name.contains("price")
  has_area = ["sq", "m²", "m2"].any(unit => name.contains(unit))
    or words.words().any(word => word.ends_with("sf"))
  name.has('/')
    or words.words().any(word => word == "per" or word == "psf")
    or (has_money and has_area)
}
