// The tables that list sales.
import fields
import icons { Icon }
import extra/data_table { Column, Query, column }
import ../rules/sale { Sale }
import ../rules/study { Study }
import ../rules/tree { OpenForks }
import ../state/inputs
import ../state/listing
import ../state/player
import ../words

const comparables_per_page = 5
const sales_per_page = 10

// The columns for a Sale that's at `path` in a row.
fn home_columns(path: Str) -> List<Column> {
  [
    column("{path}home.neighborhood", "Neighborhood", cell_class: "wrap"),
    column("{path}home.area", "Sq ft"),
    column("{path}home.age", "Age"),
    column("{path}home.rooms", "Rooms"),
  ]
}

fn id_columns(path: Str, has_addresses: Bool) -> List<Column> {
  var columns: List<Column> = [column("{path}id", "Sale")]
  if has_addresses {
    columns.push(column("{path}address", "Address", cell_class: "wrap"))
  }

  columns
}

fn price_columns(path: Str, has_dates: Bool) -> List<Column> {
  sold_for = column("{path}sold_for", "Sold for")
  if not has_dates { return [sold_for] }
  [column("{path}date", "Sold on"), sold_for, column("{path}price", "Adjusted")]
}

view SaleCell(sold: Sale, field: Text) {
  match field {
    "id" => "{sold.id}"
    "address" => "{sold.address}"
    "date" => "{sold.date.map(words.day) else "Undated"}"
    "sold_for" => "{words.dollars(sold.sold_for)}"
    "home.neighborhood" => "{sold.home.neighborhood}"
    "home.area" => "{sold.home.area.with_commas()}"
    "home.age" => "{sold.home.age}"
    "home.rooms" => "{sold.home.rooms}"
    else => "{words.dollars(sold.price)}"
  }
}

pub view Comparables(sales: List<Sale>) {
  var query = Query { page_size: comparables_per_page }
  live columns =
    id_columns("", inputs.has_addresses) + price_columns("", inputs.has_dates) + home_columns("")
  live rows =
    data_table.table(sales, sold => "{sold.id}", @columns, @query, on.query: @query = value)

  <data_table.Table
    table={@rows}
    label="Comparable sales, the most similar first"
    class="sales comparables"
    class.detailed={inputs.has_details}
    cards={inputs.has_details}
    cell={SaleCell}
  />
  if sales.size > comparables_per_page { <data_table.Footer table={@rows} class="pages"/> }
}

// A sale, and what the tree that's showing would have made of it.
data Priced { sold: Sale, use: Text, suggested: Int, miss: Int }
Priced is fields.Fields

fn priced_sales(study: Study, open: OpenForks) -> List<Priced> {
  var rows = List<Priced>()
  for (sales, use) in [(study.tree.root.group.sales, "Growing"), (study.held_aside, "Held aside")] {
    for sold in sales {
      suggested = study.tree.leaf_for(sold.home, open).price
      rows.push(Priced { sold, use, suggested, miss: suggested - sold.price })
    }
  }

  rows.sort_by(row => row.sold.id)
  rows
}

pub view AllSales(study: Study) {
  var query = Query { page_size: sales_per_page }
  live columns = id_columns("sold.", inputs.has_addresses)
    + home_columns("sold.")
    + price_columns("sold.", inputs.has_dates)
    + [
      column("use", "Use", filter: true),
      column("suggested", "Tree's price"),
      column("miss", "Miss"),
      data_table.actions_column("Trace", width: 96),
    ]
  live rows = data_table.table(
    priced_sales(study, player.now.open),
    row => "{row.sold.id}",
    @columns,
    @query,
    on.query: @query = value,
  )

  <data_table.DataTable
    table={@rows}
    label="All the sales"
    class="sales all"
    class.detailed={inputs.has_details}
    cell={PricedCell}
  />
}

view PricedCell(row: Priced, field: Text) {
  match field {
    "use" => <span class="badge" class.held={row.use != "Growing"}>{row.use}</span>
    "suggested" => "{words.dollars(row.suggested)}"
    "miss" => "{if row.miss > 0 { "+" } else { "" }}{words.dollars(row.miss)}"
    "actions" => <button
      class="small ghost"
      aria-label="Trace sale {row.sold.id}"
      on.click={listing.trace_sale(row.sold)}
    >
      <Icon name={icons.route}/>"Trace"
    </button>
    else => <SaleCell sold={row.sold} field={field.replace("sold.", "")}/>
  }
}
