// "Old Town" and "old town" are one neighborhood, which is spelled as it first was.
import unicode { name_key }
import ./sale { Home, Sale }

pub type Spellings { by_key: Map<Text, Text> = Map() }
  claim every key, name in @by_key { name_key(name) == key }

pub fn Spellings.new() -> Spellings { Spellings {} }

// Nothing differs but how the neighborhood is spelled.
pub spec fn is_same_home(a: Home, b: Home) -> Bool {
  a == Home { ..b, neighborhood: a.neighborhood }
    and name_key(a.neighborhood) == name_key(b.neighborhood)
}

pub spec fn are_same_sales(a: [Sale], b: [Sale]) -> Bool {
  a.size == b.size and every i in 0..a.size {
    a[i] == Sale { ..b[i], home: a[i].home } and is_same_home(a[i].home, b[i].home)
  }
}

pub spec fn Spellings.has(self, name: Text) -> Bool { @by_key.get(name_key(name)) == name }

// Learns the neighborhoods that are new, and respells the rest.
pub fn Spellings.unify(edit self, sales: [Sale]) -> List<Sale> {
  claim are_same_sales(result, sales)
  claim every sold in result { @has(sold.home.neighborhood) }
  claim every key, name in old @by_key { @by_key.get(key) == name }

  var unified = List<Sale>()
  for sold in sales {
    typed = sold.home.neighborhood
    neighborhood = @by_key.get_or_insert(name_key(typed), typed)
    unified.push(Sale { ..sold, home: Home { ..sold.home, neighborhood } })
  }

  unified
}

pub fn Spellings.respell(self, home: Home) -> Home {
  claim is_same_home(result, home)
  claim if @by_key.has(name_key(home.neighborhood)) { @has(result.neighborhood) }

  Home { ..home, neighborhood: @by_key.get(name_key(home.neighborhood)) else home.neighborhood }
}
