// The first half of a double click or tap may uncover the slider, as closing a dialog does. Stet
// drops the second half's click, but a slider moves before there's a click to drop.

// A finger's presses aren't numbered, so two are a double tap if they're this close.
const double_tap_ms = 500.0
const double_tap_pixels = 30.0

data Lift { at: F64, x: F64, y: F64 }

// Where the latest press ended, unless that was on the slider.
var elsewhere: Lift? = none

pub fn note_lift_elsewhere(event: PointerEvent) {
  @elsewhere = Lift { at: event.time_stamp, x: event.client_x, y: event.client_y }
}

pub fn note_lift_on_slider(event: PointerEvent) {
  event.stop_propagation()
  @elsewhere = none
}

pub fn is_stray_click(event: PointerEvent) -> Bool {
  event.click_count > 1 and @elsewhere is not none
}

pub fn is_stray_tap(event: PointerEvent) -> Bool {
  first = @elsewhere else return false
  event.touch
    and event.time_stamp - first.at < double_tap_ms
    and (event.client_x - first.x).hypot(event.client_y - first.y) < double_tap_pixels
}
