// Tells the second half of a double click or a double tap from a press of its own.

const double_tap_ms = 500.0

// The browser's count won't do for a finger, since two quick taps may well be on different teeth.
pub fn is_repeat(event: PointerEvent, clicked_at: F64?) -> Bool {
  if not event.touch { return event.click_count > 1 }
  clicked_at is some(before) and event.time_stamp - before < double_tap_ms
}
