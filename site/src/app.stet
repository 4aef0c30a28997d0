import icons { Icon }
import widgets/dialog
import widgets/shortcuts
import widgets/tabs
import widgets/toasts
import widgets/tooltips
import ./keys
import ./rules/study { Study }
import ./state/adjustment
import ./state/bench { Panel }
import ./state/player
import ./state/results
import ./state/saved_sales
import ./state/saved_settings
import ./views/controls { Controls }
import ./views/error_panel { ErrorPanel }
import ./views/listing_panel { ListingPanel }
import ./views/sale_tables { AllSales }
import ./views/sales_dialog { SalesDialog }
import ./views/search_panel { SearchPanel }
import ./views/settings_bar { DatedSettingsBar, SettingsBar }
import ./views/tree_picture { TreePicture }
import ./words

claim before saved_sales.forget() { dialog.confirm returned true }

var is_choosing_sales = false

view Page() {
  <main on.keydown={keys.press(event)}>
    <Masthead/>
    if adjustment.market_used is some(market) { <DatedSettingsBar market={market}/> }
    if results.current is some(study) {
      <Controls study={study}/>
      <div class="stage">
        <section class="panel tree-panel" aria-label="Tree">
          <TreePicture grown={study.tree}/>
        </section>
        <ErrorPanel study={study}/>
      </div>
      <Bench study={study}/>
    } else {
      <TooFewSales/>
    }
    <Footnotes/>
    if @is_choosing_sales { <SalesDialog on.close={@is_choosing_sales = false}/> }
    <dialog.ConfirmDialog/>
    <toasts.ToastList/>
    <tooltips.Tooltips/>
  </main>
}

view Masthead() {
  count = adjustment.sales.size
  origin = if saved_sales.source is :paste(_) {
    "your {words.sales(count)}"
  } else {
    "{count} made-up sales"
  }

  <header class="masthead">
    <hgroup>
      <h1><Icon name={icons.tree_deciduous}/>"Growing a Price Tree"</h1>
      <p>"How a listing gets its suggested price, from {origin}."</p>
    </hgroup>
    <SettingsBar/>
    <button on.click={@is_choosing_sales = true}>
      <Icon name={icons.clipboard_paste}/>"Change the sales"
    </button>
  </header>
}

view Bench(study: Study) {
  <section class="panel bench" aria-label="Details">
    <tabs.Tabs
      id="bench"
      aria-label="Details"
      items={Panel.all}
      selected={bench.showing}
      on.select={bench.show(value)}
    >
      view label(panel) { {panel.title} }
    </tabs.Tabs>
    <tabs.Panel id="bench">
      match bench.showing {
        :search => <SearchPanel grown={study.tree} id={player.examined}/>
        :listing => <ListingPanel study={study}/>
        :sales => <AllSales study={study}/>
      }
    </tabs.Panel>
  </section>
}

view TooFewSales() {
  <section class="panel empty" role="alert">
    <Icon name={icons.sprout}/>
    <h2>"There aren't enough sales to grow a tree"</h2>
    if adjustment.sales.is_empty() {
      <p>"The sales that were saved can't be read. Choose “Change the sales” to see why."</p>
    } else {
      <p>
        "The smallest leaf needs {words.sales(saved_settings.settings.limits.min_leaf)} that aren't held aside. "
        "Make it smaller, hold fewer aside, or paste more sales."
      </p>
    }
  </section>
}

view Footnotes() {
  <footer class="footnotes">
    <p>
      <b>"Typical error"</b>
      " is the root of the mean squared miss, so a few large misses count for more than many small ones. "
      "Growing can only lower it on the sales that it uses. The sales held aside show whether a split found a pattern or just luck."
    </p>
    <p>
      <b>"Lean"</b>
      " is how far the total of the tree's prices for the sales held aside is above or below the total of their own. The "
      <b>"median miss"</b>
      " is the middle one of their misses, each as a percent of that sale's own price."
    </p>
    <p>
      <b>"Pruning"</b>
      " cuts the branch that saves the least error for each leaf that it adds. "
      "Sales held aside have no say in that, or in any split or price. If you pick a tree by their error, expect new listings to miss by a little more."
    </p>
    <shortcuts.Sheet commands={keys.commands}/>
  </footer>
}
