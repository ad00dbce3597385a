import test_tabs { css }
import ./helpers { paused_tab, twin_week }

with test_tabs

test "the marks start when the phone really woke, and none is in the future" {
  tab = paused_tab()
  week = twin_week()
  diary = week.city.customers[22].diary
  var wakes = 0
  for minute in 1..=week.now {
    if diary.at(minute) != :online or diary.at(minute - 1) == :online { continue }
    wakes += 1
    expect tab.count(css("#habit-{minute / 1440} .spell[x=\"{minute % 1440}\"]")) == 1
  }

  expect wakes > 2 and tab.count(css(".spell")) == wakes
}

test "the window runs from now to the earliest expiry" {
  tab = paused_tab()
  expect tab.attribute(css(".window"), "x") == "660"
  expect tab.attribute(css(".window"), "width") == "80"
  tab.click(css("#phone-0"))
  expect tab.count(css(".window")) == 0
}
