// The form for a new listing.
import icons { Icon }
import ../rules/sale { Age, Area, Home, Rooms }
import ../state/listing
import ../state/results
import ../state/saved_sales
import ../words

// These outlast the form, which goes whenever another panel is showing.
var area: Area? = none
var age: Age? = none
var rooms: Rooms? = none
var neighborhood = ""

live sales = results.current?.all_sales() else []

// These go by the sold prices, so that a change in the market doesn't clear the form.
live cheapest_first = @sales.sorted_by(sold => sold.sold_for).map(sold => sold.home)

// The form starts with the listing that's in the tree, or else with a middling home.
task fill_in {
  run while not @cheapest_first.is_empty()
  restart on listing.home, listing.trace_count, saved_sales.source, @cheapest_first

  home = listing.home else @cheapest_first[@cheapest_first.size / 2]
  (@area, @age, @rooms, @neighborhood) =
    (some(home.area), some(home.age), some(home.rooms), home.neighborhood)
}

pub view ListingForm() {
  live entered: Home? = if @area is some(area) and @age is some(age) and @rooms is some(rooms) {
    Home { area, age, rooms, neighborhood: @neighborhood }
  } else {
    none
  }

  <form on.submit={if @entered is some(home) { listing.drop_in(home) }}>
    <label>"Floor area (sq ft)" <input inputmode="numeric" required value={edit @area}/></label>
    <label>"Age (years)" <input inputmode="numeric" required value={edit @age}/></label>
    <label>"Rooms" <input inputmode="numeric" required value={edit @rooms}/></label>
    <label>
      "Neighborhood"
      <select value={edit @neighborhood}>
        for name in sale.neighborhoods(@sales) { <option value={name}>{name}</option> }
        <option value="">{words.elsewhere}</option>
      </select>
    </label>
    <button class="primary"><Icon name={icons.house}/>"Drop it in"</button>
    if listing.home is not none and @entered != listing.home {
      <small class="warning">"You've changed the listing. Drop it in again for its price."</small>
    }
  </form>
}
