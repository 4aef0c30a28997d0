// The limits on growth, and how many sales are held aside.
import icons { Icon }
import ../inputs
import ../rules/tree { Limits }

pub view SettingsBar() {
  live limits = inputs.settings.limits

  <div class="settings">
    <label data-tip="No split may leave fewer sales than this on either side">
      "Smallest leaf"
      <input
        type="number"
        min="1"
        value={@limits.min_leaf}
        on.change={inputs.set_limits(Limits { ..@limits, min_leaf: value })}
      />
    </label>
    <label data-tip="The most forks between the trunk and a leaf">
      "Most questions"
      <select
        value={@limits.max_depth}
        on.change={inputs.set_limits(Limits { ..@limits, max_depth: value })}
      >
        for depth in 1..=7 { <option value={depth}>{depth}</option> }
      </select>
    </label>
    <label data-tip="These sales only check the tree, and never shape it">
      "Held aside"
      <select value={inputs.settings.held_percent} on.change={inputs.hold_aside(value)}>
        for percent in 0..=50 by 5 { <option value={percent}>"{percent}%"</option> }
      </select>
    </label>
    <button
      class="icon ghost"
      aria-label="Hold other sales aside"
      data-tip="Hold other sales aside"
      disabled={inputs.settings.held_percent == 0}
      on.click={inputs.draw_again()}
    >
      <Icon name={icons.shuffle}/>
    </button>
  </div>
}
