// The budget's slider, and all that decides when a press on it sets the budget.
//
// - The mouse and the keys set it as they move the knob.
// - A finger sets it when it's lifted, unless the touch scrolled the page or was interrupted.
// - The second half of a double click or tap sets nothing, if the first was on something else.
import browser
import ../session
import ./marks { naira }

// A browser moves the knob as soon as a finger lands, before it knows whether that finger will
// scroll. So a touch only proposes a budget, which is set if it's lifted without being canceled.
type Touching = untouched | proposing(Size) | canceled

// `children` are the words under the slider, for when no finger is proposing another budget.
pub view BudgetSlider(children: view()) {
  var touching = Touching.untouched
  live shown = if @touching is :proposing(limit) { limit } else { session.daily_limit }

  fn move_knob(limit: Size) {
    match @touching {
      :untouched => session.set_daily_limit(limit)
      :proposing(_) => @touching = :proposing(limit)
      :canceled => {}
    }
  }

  // A stray tap has been canceled by now, since `pointerdown` comes before `touchstart`.
  fn start_touch() {
    if @touching == :untouched { @touching = :proposing(session.daily_limit) }
  }

  // The browser cancels a finger's pointer when it starts to scroll, or is interrupted.
  fn cancel_touch() {
    if @touching != :untouched { @touching = :canceled }
  }

  fn lift(event: PointerEvent) {
    // Otherwise this would bubble up to `SliderSurroundings`, and count as a lift elsewhere.
    event.stop_propagation()
    @lift_elsewhere = none
    if @touching is :proposing(limit) { session.set_daily_limit(limit) }
  }

  // A canceled pointer has no more events, so only the touch's own say when the last finger has
  // left. Until then, the knob's moves mustn't be taken for the mouse's.
  fn end_touch(handle: EventHandle) {
    touch = browser.event_of(handle)?.as<TouchEvent>() else panic("only a touch ends")
    if touch.target_touches.is_empty() { @touching = :untouched }
  }

  <input
    type="range"
    aria-label="Daily text budget"
    aria-valuetext={naira(session.daily_limit)}
    min="0"
    max="1800"
    step="60"
    value={@shown}
    on.input={move_knob(value)}
    on.mousedown={if is_stray_click(event) { event.prevent_default() }}
    on.pointerdown={if is_stray_tap(event) { @touching = :canceled }}
    on.touchstart={start_touch()}
    on.pointercancel={cancel_touch()}
    on.pointerup={lift(event)}
    on.touchend={end_touch(event.handle)}
    on.touchcancel={end_touch(event.handle)}
  />
  if @shown != session.daily_limit {
    "Lift your finger to set the budget to {naira(@shown)}."
  } else {
    children()
  }
}

// The first half of a double click or tap may uncover the slider, as closing a dialog does. Stet
// drops the second half's click, but a slider moves before there's a click to drop. The slider
// never hears that first half, so this goes around the whole page to note it.
pub view SliderSurroundings(children: view(), ...div) {
  <div on.pointerup={@lift_elsewhere = Lift(event)} ...>children()</div>
}

data Lift { at: F64, x: F64, y: F64 }

fn Lift.new(event: PointerEvent) -> Lift {
  Lift { at: event.time_stamp, x: event.client_x, y: event.client_y }
}

// Where the latest press ended, unless that was on the slider.
var lift_elsewhere: Lift? = none

// Only `mousedown` numbers the clicks, and preventing it keeps the knob still.
fn is_stray_click(event: PointerEvent) -> Bool {
  event.click_count > 1 and @lift_elsewhere is not none
}

// A finger's presses aren't numbered, so two are a double tap if they're this close.
const double_tap_ms = 500.0
const double_tap_pixels = 30.0

fn is_stray_tap(event: PointerEvent) -> Bool {
  first = @lift_elsewhere else return false
  event.touch
    and event.time_stamp - first.at < double_tap_ms
    and (event.client_x - first.x).hypot(event.client_y - first.y) < double_tap_pixels
}
