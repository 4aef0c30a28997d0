import icons { Icon }
import widgets/tooltips
import ./inputs
import ./player
import ./views/controls { Controls }
import ./views/error_panel { ErrorPanel }
import ./views/sales_dialog { SalesDialog }
import ./views/search_panel { SearchPanel }
import ./views/settings_bar { SettingsBar }
import ./views/tree_picture { TreePicture }
import ./words

var is_choosing_sales = false

view Page() {
  <main>
    <Masthead/>
    if inputs.current is some(study) {
      <Controls study={study}/>
      <div class="stage">
        <section class="panel tree-panel" aria-label="Tree">
          <TreePicture grown={study.tree}/>
        </section>
        <ErrorPanel study={study}/>
      </div>
      <section class="panel" aria-label="Split search">
        <SearchPanel grown={study.tree} id={player.examined}/>
      </section>
    } else {
      <TooFewSales/>
    }
    if @is_choosing_sales { <SalesDialog on.close={@is_choosing_sales = false}/> }
    <tooltips.Tooltips/>
  </main>
}

view Masthead() {
  count = inputs.sales.size
  origin = if inputs.source is :town(_) {
    "{count} made-up sales"
  } else {
    "your {words.sales(count)}"
  }

  <header class="masthead">
    <hgroup>
      <h1><Icon name={icons.tree_deciduous}/>"Growing a Price Tree"</h1>
      <p>"How a listing gets its suggested price, from {origin}."</p>
    </hgroup>
    <SettingsBar/>
    <button on.click={@is_choosing_sales = true}>
      <Icon name={icons.clipboard_paste}/>"Change the sales"
    </button>
  </header>
}

view TooFewSales() {
  <section class="panel empty" role="alert">
    <Icon name={icons.sprout}/>
    <h2>"There aren't enough sales to grow a tree"</h2>
    <p>
      "The smallest leaf needs {words.sales(inputs.settings.limits.min_leaf)} that aren't held aside. "
      "Make it smaller, hold fewer aside, or paste more sales."
    </p>
  </section>
}
