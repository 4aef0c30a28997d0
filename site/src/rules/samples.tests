// Sales for the tests of the rules.
import ./sale { Age, Area, Home, Price, Rooms, Sale }

pub fn numbered(rows: [(Area, Age, Rooms, Str, Price)]) -> List<Sale> {
  var sales = List<Sale>()
  for i, (area, age, rooms, neighborhood, price) in rows {
    sales.push(Sale {
      id: i + 1,
      home: Home { area, age, rooms, neighborhood },
      price,
      sold_for: price,
    })
  }

  sales
}

// These are few enough to work through by hand. Area matters most, and then the neighborhood of a
// small home and the age of a large one.
pub fn eight_sales() -> List<Sale> {
  numbered([
    (2_000, 50, 5, "Park", 500_000),
    (1_000, 10, 3, "Mill", 100_000),
    (2_200, 5, 4, "Mill", 700_000),
    (1_100, 40, 4, "Park", 200_000),
    (2_400, 60, 4, "Mill", 520_000),
    (1_200, 30, 4, "Mill", 120_000),
    (2_600, 15, 5, "Park", 720_000),
    (1_300, 20, 3, "Park", 220_000),
  ])
}

// An export that has dates and years built, and no ages. With leaves of two, its one question is
// whether a home is 1,550 sq ft or less.
pub const export_rows = """
  MLS #,Address,Close Date,Close Price,Living Area,Year Built,Beds,Subdivision
  A1,1 Elm St,2025-01-15,200000,1000,1990,3,Oak
  A2,2 Elm St,7/1/2025,210000,1100,1990,3,Oak
  A3,3 Elm St,2026-12-05 14:30,240000,1050,1990,3,Oak
  A4,4 Elm St,1/31/26,400000,2000,2027,3,Oak
  A5,5 Elm St,2026-07-20,420000,2100,2000,3,Oak
  A6,6 Elm St,2026-10-02,460000,2050,2000,3,Oak
  """

// Sales 1 and 4 went for $250 a square foot, and 2 and 5 for $270, on average 15 months later.
// That's 6.4% a year.
pub const rising_rows = """
  date,area,age,rooms,neighborhood,price
  2025-01-10,1000,20,3,Oak,200000
  2026-01-20,1000,20,3,Oak,214000
  2025-07-01,1100,20,3,Oak,260000
  2025-03-05,2000,20,3,Elm,550000
  2026-09-15,2000,20,3,ELM,596000
  ,2100,20,3,Elm,600000
  """

// These are just 3 calendar months apart, and rise by exactly 6.05% a year.
pub const quarter_rows = """
  date,area,age,rooms,neighborhood,price
  2026-01-31,1000,20,3,Oak,200000
  2026-04-01,1000,20,3,Oak,203025
  """

// A generated sale has few values to choose from, so that ties are common.
pub type Few = Int where 1 <= it <= 6
pub data Sketch { area: Few, age: Few, rooms: Few, neighborhood: Few, price: Few }

pub fn from_sketches(sketches: [Sketch]) -> List<Sale> {
  var sales = List<Sale>()
  for i, sketch in sketches {
    neighborhood = "Ward {sketch.neighborhood}"
    home = Home { area: sketch.area * 500, age: sketch.age, rooms: sketch.rooms, neighborhood }
    price: Price = sketch.price * sketch.price * 10_000
    sales.push(Sale { id: i + 1, home, price, sold_for: price })
  }

  sales
}

// The textbook's definition, which shares nothing with the sweep's shortcut.
pub fn squared_error(sales: [Sale]) -> F64 {
  average = sales.sum(sold => F64(sold.price)) / F64(sales.size)
  sales.sum(sold => (F64(sold.price) - average) * (F64(sold.price) - average))
}
