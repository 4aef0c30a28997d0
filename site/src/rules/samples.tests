// The sales, pastes and settings that several files of tests share.
import ./pasted
import ./sale { Age, Area, Home, Price, Rooms, Sale }
import ./study { Percent, Settings }
import ./tree { Limits }

pub fn numbered(rows: [(Area, Age, Rooms, Str, Price)]) -> List<Sale> {
  var sales = List<Sale>()
  for i, (area, age, rooms, neighborhood, price) in rows {
    sales.push(Sale {
      id: i + 1,
      home: Home { area, age, rooms, neighborhood },
      price,
      sold_for: price,
    })
  }

  sales
}

// These are few enough to work through by hand. With leaves of two, they grow into
//   area ≤ 1,650?  yes: in Mill?     yes $110,000, no $210,000
//                  no:  age ≤ 32?    yes $710,000, no $510,000
pub const eight_rows = """
  area,age,rooms,neighborhood,price
  2000,50,5,Park,500000
  1000,10,3,Mill,100000
  2200,5,4,Mill,700000
  1100,40,4,Park,200000
  2400,60,4,Mill,520000
  1200,30,4,Mill,120000
  2600,15,5,Park,720000
  1300,20,3,Park,220000
  """

pub fn eight_sales() -> List<Sale> {
  pasted.read(eight_rows).sales catch _ { panic("a sample can be read") }
}

// The third and fourth sales repeat the first.
pub const elm_rows = """
  address,area,age,rooms,neighborhood,price
  1 Elm,1450,12,5,Oak,412000
  2 Elm,1450,12,5,Oak,412000
  "1 Elm",1450,12,5,Oak, 412000
  1 Elm,1450,12,5,Oak,412000
  """

// The last two have no real date.
pub const half_dated_rows = """
  Date,Sale Date,area,age,Year Built,rooms,neighborhood,price
  x,2026-12-01,1450,12,1950,5,Oak,100100
  x,12/1/26,1500,12,1950,5,Oak,300000
  x,25/03/2026,1550,12,1950,5,Oak,310000
  x,2026-02-29,1600,12,1950,5,Oak,320000
  """

// An export that has dates and years built, and no ages. With leaves of two, its one question is
// whether a home is 1,550 sq ft or less.
pub const export_rows = """
  MLS #,Address,Close Date,Close Price,Living Area,Year Built,Beds,Subdivision
  A1,1 Elm St,2025-01-15,200000,1000,1990,3,Oak
  A2,2 Elm St,7/1/2025,210000,1100,1990,3,Oak
  A3,3 Elm St,2026-12-05 14:30,240000,1050,1990,3,Oak
  A4,4 Elm St,1/31/26,400000,2000,2027,3,Oak
  A5,5 Elm St,2026-07-20,420000,2100,2000,3,Oak
  A6,6 Elm St,2026-10-02,460000,2050,2000,3,Oak
  """

// Sales 1 and 4 went for $250 a square foot, and 2 and 5 for $270, on average 15 months later.
// That's 6.4% a year.
pub const rising_rows = """
  date,area,age,rooms,neighborhood,price
  2025-01-10,1000,20,3,Oak,200000
  2026-01-20,1000,20,3,Oak,214000
  2025-07-01,1100,20,3,Oak,260000
  2025-03-05,2000,20,3,Elm,550000
  2026-09-15,2000,20,3,ELM,596000
  ,2100,20,3,Elm,600000
  """

// These are just 3 calendar months apart, and rise by exactly 6.05% a year.
pub const quarter_rows = """
  date,area,age,rooms,neighborhood,price
  2026-01-31,1000,20,3,Oak,200000
  2026-04-01,1000,20,3,Oak,203025
  """

// A generated sale has few values to choose from, so that ties are common.
pub type Few = Int where 1 <= it <= 6
pub data Sketch { area: Few, age: Few, rooms: Few, neighborhood: Few, price: Few }

pub fn from_sketches(sketches: [Sketch]) -> List<Sale> {
  var sales = List<Sale>()
  for i, sketch in sketches {
    neighborhood = "Ward {sketch.neighborhood}"
    home = Home { area: sketch.area * 500, age: sketch.age, rooms: sketch.rooms, neighborhood }
    price: Price = sketch.price * sketch.price * 10_000
    sales.push(Sale { id: i + 1, home, price, sold_for: price })
  }

  sales
}

pub fn holding(held_percent: Percent, draw: Int = 1) -> Settings {
  Settings { limits: Limits { min_leaf: 1, max_depth: 4 }, held_percent, draw }
}

// The textbook's definition, which shares nothing with the sweep's shortcut.
pub fn squared_error(sales: [Sale]) -> F64 {
  average = sales.sum(sold => F64(sold.price)) / F64(sales.size)
  sales.sum(sold => (F64(sold.price) - average) * (F64(sold.price) - average))
}
