// Young children often press twice, or hold a key down. Either of those counts as one press.

const double_tap_ms = 500.0

// Tells a press of its own from the second half of a double click or a double tap. Controls that
// share a timer take two quick taps as a double one, even if each of them gets just one.
pub helper click_timer() {
  var clicked_at: F64? = none

  // Notes a click, and returns whether it counts.
  pub fn accept(event: PointerEvent) -> Bool {
    // The browser's count won't do for a finger, whose two taps may well be on different teeth.
    is_repeat = if event.touch {
      @clicked_at is some(before) and event.time_stamp - before < double_tap_ms
    } else {
      event.click_count > 1
    }

    @clicked_at = event.time_stamp
    not is_repeat
  }
}

// A part of a drawing that works as a button. Unless it's enabled, a click doesn't start the timer.
pub view SvgButton(timer: click_timer, children: view(), on.press, is_enabled: Bool = true, ...g) {
  fn press_key(event: KeyEvent) {
    if is_enabled and not event.repeat { on.press() }
  }

  <g
    role="button"
    tabindex={if is_enabled { 0 } else { -1 }}
    on.click={if is_enabled and timer.accept(event) { on.press() }}
    on.keydown.enter.prevent={press_key(event)}
    on.keydown.space.prevent={press_key(event)}
    ...
  >
    children()
  </g>
}
