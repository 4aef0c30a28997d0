// A made-up town. Its prices follow a pattern, with enough noise that a large tree learns some
// luck.
import random { Rng }
import ./sale { Age, Area, Home, Price, Rooms, Sale }

const sale_count = 200

// `premium` multiplies a home's price.
table District | title: Str    | premium: F64 | usual_area: F64 | usual_age: F64 {
  foundry      | "Foundry Row" | 0.72         | 1_350.0         | 62.0
  millbrook    | "Millbrook"   | 0.86         | 1_650.0         | 34.0
  old_town     | "Old Town"    | 1.12         | 1_550.0         | 78.0
  cedar        | "Cedar Hills" | 1.1          | 2_050.0         | 18.0
  lakeside     | "Lakeside"    | 1.45         | 1_900.0         | 36.0
}

pub fn sales(seed: Int) -> List<Sale> {
  var rng = random.new(seed), made = List<Sale>()
  for id in 1..=sale_count {
    district = District.all[rng.below(District.all.size)]
    home = make_home(district, edit rng)
    thousands = fair_price(home, district) * (1.0 + 0.19 * noise(edit rng)) / 1_000.0
    price: Price = thousands.round().to_int_clamped(40, 5_000) * 1_000
    made.push(Sale { id, home, price, sold_for: price })
  }

  made
}

fn make_home(district: District, edit rng: Rng) -> Home {
  area = district.usual_area * (1.0 + 0.29 * noise(edit rng))
  Home {
    area: (area / 10.0).round().to_int_clamped(48, 500) * 10,
    age: (district.usual_age + 19.0 * noise(edit rng)).abs().to_int_clamped(0, 140),
    rooms: (1.5 + area / 430.0 + 0.9 * noise(edit rng)).round().to_int_clamped(2, 12),
    neighborhood: district.title,
  }
}

fn fair_price(home: Home, district: District) -> F64 {
  condition = if home.age <= 12 { 1.22 } else { 1.04 - 0.002 * F64(home.age) }
  (50_000.0 + 185.0 * F64(home.area) + 9_000.0 * F64(home.rooms)) * district.premium * condition
}

// This is close to a bell curve. `Rng.normal` may change between releases, and a town shouldn't.
fn noise(edit rng: Rng) -> F64 { 2.0 * (rng.float() + rng.float() + rng.float() - 1.5) }

test "a seed always gives the same town, and another seed gives another" (seed: u16) {
  expect sales(seed).size == sale_count
  expect sales(seed) == sales(seed) and sales(seed) != sales(Int(seed) + 1)
}
