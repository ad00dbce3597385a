import random
import test_tabs { BoundingBox, BrowserTab, css, open_blank_tab, wait }
import ../simulation/helpers as simulation_helpers { opening_week }
import ./helpers { paused_tab, skip_to_sunday_midnight, spending }

with test_tabs

const slider = "Daily text budget"

test "cutting the budget to nothing stops texts at once, and from then on" {
  tab = paused_tab()
  spent = opening_week().console().outbox.budget.days[1].spent
  tab.type(slider, "0")
  tab.click("+1 hour")
  expect spent > 0 and spending(tab) == "₦{spent} of ₦{spent}"
  expect tab.has_text(css("#spent"), "The new budget is ₦0.")
  tab.click("+1 day")
  expect spending(tab) == "₦0 of ₦0"
  tab.type(slider, "1200")
  expect spending(tab) == "₦0 of ₦1,200"
}

fn touch_tab() -> BrowserTab {
  tab = open_blank_tab()
  tab.add_touch_screen()
  tab.resize(390, 800)
  tab.visit("/")
  tab.click("Pause")
  tab
}

test "a swipe up the page from either end of the slider leaves the budget alone" {
  tab = touch_tab()
  before = tab.bounding_box(slider)
  x = each(2.0, before.width - 2.0)
  tab.finger_down(slider, x, 10.0)
  tab.finger_move(slider, x, -190.0)
  expect tab.bounding_box(slider).y < before.y - 100.0 and spending(tab) == "₦126 of ₦600"
  tab.finger_up()
  expect spending(tab) == "₦126 of ₦600" and tab.value(slider) == "600"
}

test "a finger that slides along the slider sets the budget when it's lifted" {
  tab = touch_tab()
  width = tab.bounding_box(slider).width
  tab.finger_down(slider, width / 3.0, 10.0)
  tab.finger_move(slider, width - 2.0, 10.0)
  expect spending(tab) == "₦126 of ₦600"
  expect tab.texts(css("#spent .hint")) == ["Lift your finger to set the budget to ₦1,800."]
  tab.finger_up()
  expect spending(tab) == "₦126 of ₦1,800" and tab.value(slider) == "1800"
  expect tab.texts(css("#spent .hint")) == ["279 texts left at ₦6. Slide to set the budget."]
}

// One of the slider's stops, which are ₦60 apart.
type Stop = Int where 0 <= it <= 30

type Gesture =
  | scroll(from: Stop, to: Stop, with_second_finger: Bool)
  | interrupted_slide(from: Stop, to: Stop)
  | slide(from: Stop, to: Stop)
  | tap(Stop)
  | mouse_drag(from: Stop, to: Stop)
  | left_key

// The knob is 16 pixels wide, and stays inside the track.
fn x_of(tab: BrowserTab, stop: Stop) -> F64 {
  8.0 + (tab.bounding_box(slider).width - 16.0) * F64(stop) / 30.0
}

fn is_budget(tab: BrowserTab, budget: Int) -> Bool {
  spending(tab) == "₦126 of {naira(max(budget, 126))}"
    and tab.attribute(slider, "aria-valuetext") == naira(budget)
}

// Makes the gesture, and returns the budget that the lead means to have after it.
fn make(tab: BrowserTab, gesture: Gesture, budget: Int) -> Int {
  match gesture {
    :scroll(from, to, with_second_finger) => {
      top = tab.bounding_box(slider).y
      tab.finger_down(slider, x_of(tab, from), 10.0)
      expect is_budget(tab, budget)
      tab.finger_move(slider, x_of(tab, to), -170.0)
      if with_second_finger {
        tab.finger_down(slider, x_of(tab, 30 - from), 10.0, finger: 2)
        tab.finger_up(finger: 2)
      }

      tab.finger_move(slider, x_of(tab, 15), -20.0)
      expect tab.bounding_box(slider).y < top and is_budget(tab, budget)
      tab.finger_up()
      tab.scroll_by(slider, 0.0, -800.0)
      budget
    }
    :interrupted_slide(from, to) => {
      tab.finger_down(slider, x_of(tab, from), 10.0)
      tab.finger_move(slider, x_of(tab, to), 10.0)
      tab.cancel_touch()
      budget
    }
    :slide(from, to) => {
      // It goes by the farther end, since a browser takes a short slide for a tap.
      tab.finger_down(slider, x_of(tab, from), 10.0)
      for stop in [if from < 15 { 30 } else { 0 }, to] {
        tab.finger_move(slider, x_of(tab, stop), 10.0)
      }

      tab.finger_up()
      60 * to
    }
    :tap(stop) => {
      tab.finger_down(slider, x_of(tab, stop), 10.0)
      tab.finger_up()
      60 * stop
    }
    :mouse_drag(from, to) => {
      tab.point_at(slider, x_of(tab, from), 10.0)
      tab.pointer_down()
      tab.point_at(slider, x_of(tab, to), 10.0)
      expect is_budget(tab, 60 * to)
      tab.pointer_up()
      60 * to
    }
    :left_key => {
      tab.press_in(slider, "left")
      max(budget - 60, 0)
    }
  }
}

// A touch takes a real browser most of a second, so one page gets every kind, in a shuffled order.
test "after each gesture, the budget and the slider are where the lead meant them to be" {
  set_time_limit(3m)
  var gestures = List<Gesture>(), rng = random.new(1)
  for from in [0, 10, 20, 30] {
    to = rng.below(31)
    gestures.extend([
      :scroll(from, to, false),
      :scroll(from, to, true),
      :interrupted_slide(from, to),
      :slide(from, to),
      :tap(from),
      :mouse_drag(from, to),
      :left_key,
    ])
  }

  rng.shuffle(edit gestures)
  tab = touch_tab()
  var budget = 600
  for gesture in gestures {
    budget = make(tab, gesture, budget)
    expect is_budget(tab, budget) and tab.value(slider) == "{budget}"
  }
}

// Presses twice on a part of `control` that's over the slider's usual place.
fn press_twice_over(tab: BrowserTab, control: Str, place: BoundingBox, by_touch: Bool) {
  box = tab.bounding_box(control)
  expect box.overlaps(place)
  x = min(box.x + box.width, place.x + place.width) - 4.0
  y = (max(box.y, place.y) + min(box.y + box.height, place.y + place.height)) / 2.0
  if by_touch {
    tab.finger_down(control, x - box.x, y - box.y)
    tab.finger_up()
    tab.finger_down(slider, x - place.x, y - place.y)
    tab.finger_up()
  } else {
    tab.point_at(control, x - box.x, y - box.y)
    tab.double_click(control)
  }
}

test "the second half of a double click or tap sets no budget, when the first uncovers the slider" {
  set_time_limit(3m)
  by_touch = each(false, true)
  tab = paused_tab()
  place = tab.bounding_box(slider)
  for control in ["Close", "Replay this week", "Try another week"] {
    if control == "Close" { tab.click("Texting rules") } else { skip_to_sunday_midnight(tab) }
    wait(1s)
    press_twice_over(tab, control, place, by_touch)
    expect tab.bounding_box(slider) == place
    expect spending(tab).ends_with(" of ₦600") and tab.value(slider) == "600"
  }

  // A press of its own counts.
  wait(1s)
  if by_touch { tab.tap(slider) } else { tab.click(slider) }
  expect tab.value(slider) == "900"
}
