// The tables that list sales.
import fields
import extra/data_table { Column, Query, column }
import ../rules/sale { Sale }
import ../words

const comparables_per_page = 5

data Row { id: Int, area: Int, age: Int, rooms: Int, neighborhood: Text, price: Int }
Row is fields.Fields

fn row_of(sold: Sale) -> Row {
  home = sold.home
  Row {
    id: sold.id,
    area: home.area,
    age: home.age,
    rooms: home.rooms,
    neighborhood: home.neighborhood,
    price: sold.price,
  }
}

fn sale_columns() -> List<Column> {
  [
    column("id", "Sale"),
    column("neighborhood", "Neighborhood"),
    column("area", "Sq ft"),
    column("age", "Age"),
    column("rooms", "Rooms"),
    column("price", "Sold for"),
  ]
}

pub view Comparables(sales: [Sale]) {
  var query = Query { page_size: comparables_per_page }
  live rows = data_table.table(
    sales.map(row_of),
    row => "{row.id}",
    sale_columns(),
    @query,
    on.query: @query = value,
  )

  <data_table.Table
    table={@rows}
    label="Comparable sales, the most similar first"
    class="sales comparables"
    cards={false}
    cell={Cell}
  />
  if sales.size > comparables_per_page { <data_table.Footer table={@rows} class="pages"/> }
}

view Cell(row: Row, field: Text) {
  match field {
    "id" => "{row.id}"
    "neighborhood" => "{row.neighborhood}"
    "area" => "{row.area.with_commas()}"
    "age" => "{row.age}"
    "rooms" => "{row.rooms}"
    else => "{words.dollars(row.price)}"
  }
}
