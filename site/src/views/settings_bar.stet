// The limits on growth, which sales are held aside, and how dated sales are adjusted.
import icons { Icon }
import time { YearMonth }
import ../rules/market { Market, change_of }
import ../rules/split { MinLeaf }
import ../rules/study { HeldBy }
import ../rules/tree { Limits }
import ../rules/typed_setting { change_advice, min_leaf_advice, read_change, read_min_leaf }
import ../state/adjustment
import ../state/inputs
import ../state/saved_settings
import ../words
import ./number_field { NumberField, turn_down }

pub view SettingsBar() {
  live limits = saved_settings.settings.limits

  fn enter_min_leaf(written: Str) {
    min_leaf =
      read_min_leaf(written) else return turn_down("Smallest leaf", written, min_leaf_advice)
    saved_settings.set_limits(Limits { ..@limits, min_leaf })
  }

  fn step_min_leaf(direction: Int) {
    min_leaf = MinLeaf.of(Int(@limits.min_leaf).checked_add(direction) else return) else return
    saved_settings.set_limits(Limits { ..@limits, min_leaf })
  }

  <div class="settings">
    <label data-tip="No split may leave fewer sales than this on either side">
      "Smallest leaf"
      <NumberField
        label="Smallest leaf"
        inputmode="numeric"
        shown="{@limits.min_leaf}"
        on.enter={enter_min_leaf(value)}
        on.step={step_min_leaf(value)}
      />
    </label>
    <label data-tip="The most forks between the trunk and a leaf">
      "Most questions"
      <select
        value={@limits.max_depth}
        on.change={saved_settings.set_limits(Limits { ..@limits, max_depth: value })}
      >
        for depth in 1..=7 { <option value={depth}>{depth}</option> }
      </select>
    </label>
    <label data-tip="These sales only check the tree, and never shape it">
      "Held aside"
      <select
        value={saved_settings.settings.held_percent}
        on.change={saved_settings.hold_aside(value)}
      >
        for percent in 0..=50 by 5 { <option value={percent}>"{percent}%"</option> }
      </select>
    </label>
    <button
      class="icon ghost"
      aria-label="Hold other sales aside"
      data-tip="Hold other sales aside"
      disabled={saved_settings.settings.held_percent == 0 or inputs.held_by is :latest}
      on.click={saved_settings.draw_again()}
    >
      <Icon name={icons.shuffle}/>
    </button>
  </div>
}

pub view DatedSettingsBar(market: Market) {
  fn enter_change(written: Str) {
    change = read_change(written) else return turn_down("Market change", written, change_advice)
    saved_settings.set_market_change(change)
  }

  fn step_change(tenths: Int) {
    now = adjustment.market_used?.change else return
    if change_of(now.units + tenths) is some(change) { saved_settings.set_market_change(change) }
  }

  <div class="settings dated">
    <label data-tip="How fast prices have been rising, or falling if it's negative">
      "Market change"
      <NumberField
        label="Market change"
        aria-describedby="market-change-unit"
        shown={market.change.text()}
        is_disabled={adjustment.is_from_sales}
        on.enter={enter_change(value)}
        on.step={step_change(value)}
      />
      <span id="market-change-unit">"% a year"</span>
    </label>
    <label data-tip="Works out the change from each neighborhood's older and newer sales">
      <input
        type="checkbox"
        checked={adjustment.is_from_sales}
        on.change={saved_settings.take_change_from_sales(checked)}
      />
      "From the sales"
    </label>
    <label data-tip="Each sale's price is brought to this month">
      "Price as of"
      // As text, a month that's erased reaches the handler too, and so is put back.
      <input
        type="month"
        placeholder="YYYY-MM"
        max="9999-12"
        value="{market.as_of}"
        on.change={if YearMonth.parse(value) is some(month) { saved_settings.price_as_of(month) }}
      />
    </label>
    <label data-tip="The latest sales show how the tree would do on new listings">
      "Hold sales aside"
      <select value={inputs.held_by} on.change={saved_settings.hold_aside_by(value)}>
        for choice in HeldBy.all { <option value={choice.name}>{choice.label}</option> }
      </select>
    </label>
    <p class="limited warning" role="status">
      if adjustment.limited_count > 0 {
        "{words.sales(adjustment.limited_count)} {if adjustment.limited_count == 1 { "was" } else { "were" }} limited "
        "to half or double the sold price, or to the highest price allowed."
      }
    </p>
    <p class="trend" role="status">
      if adjustment.trend_used is some(found) {
        <span class.warning={found.finding is not :shown}>{words.finding(found)}</span>
        if saved_settings.settings.held_percent > 0 { " Sales held aside have no say in it." }
      }
    </p>
  </div>
}
