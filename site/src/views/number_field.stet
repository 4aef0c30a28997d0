// A field for a number, whose handler gets all the text that was written. The browser's own number
// field drops the characters that it doesn't know, which makes 3.2 of "−3.2" and 12 of "1/2".
import icons { Icon }
import widgets/toasts
import ../words

// The field goes back to `shown` unless a handler changes that. `on.step` gets 1 or -1.
pub view NumberField(
  label: Str,
  shown: Str,
  is_disabled: Bool = false,
  on.enter: Text,
  on.step: Int,
  ...input,
) {
  fn step_from(written: Str, direction: Int) {
    if written != shown { on.enter(written) }
    on.step(direction)
  }

  <span class="number-field">
    <input
      role="spinbutton"
      aria-label={label}
      aria-valuenow={shown.to_float()}
      autocomplete="off"
      disabled={is_disabled}
      value={shown}
      on.change={on.enter(value)}
      on.keydown.up.prevent={step_from(value, 1)}
      on.keydown.down.prevent={step_from(value, -1)}
      ...
    />
    // These are for a mouse, and the arrow keys do the same.
    if not is_disabled {
      <span class="arrows" aria-hidden="true">
        <button class="plain up" aria-label="Raise" tabindex="-1" on.click={on.step(1)}>
          <Icon name={icons.chevron_up}/>
        </button>
        <button class="plain down" aria-label="Lower" tabindex="-1" on.click={on.step(-1)}>
          <Icon name={icons.chevron_down}/>
        </button>
      </span>
    }
  </span>
}

pub fn turn_down(label: Str, written: Str, advice: Str) {
  quoted = words.shortened(written, 20)
  toasts.show("{label}: “{quoted}” wasn't used. {advice}", kind: :error, duration: 10s)
}
