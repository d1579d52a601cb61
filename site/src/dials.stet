// A row of buttons that sets a dial.
import ./enzymes { Dial }

pub view DialButtons(name: Str, dial: Dial, on.turn: Dial) {
  <div class="segmented dial" role="group" aria-label={name}>
    for setting in Dial.all {
      <button
        class="small"
        class.closes={setting == :closed}
        aria-label="{name}: {setting.label}"
        aria-pressed={setting == dial}
        on.click={on.turn(setting)}
      >
        {setting.label}
      </button>
    }
  </div>
}
