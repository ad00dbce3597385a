import test_tabs { css }
import ../simulation/helpers as simulation_helpers { opening_week }
import ./helpers { paused_tab }

with test_tabs

test "the marks cover the times that the phone was really online, and none is in the future" {
  tab = paused_tab()
  week = opening_week()
  diary = week.city.customers[22].diary
  var wakes = 0
  for minute in 1..=week.now {
    if diary.at(minute) != :online or diary.at(minute - 1) == :online { continue }
    wakes += 1
    var length = 0
    while diary.at(minute + length) == :online { length += 1 }
    mark = css("#habit-{minute / 1440} .spell[x=\"{minute % 1440}\"]")
    expect tab.attribute(mark, "width") == "{max(length, 10)}"
  }

  expect wakes > 2 and tab.count(css(".spell")) == wakes
}

test "the window runs from now to the earliest expiry" {
  tab = paused_tab()
  expect tab.attribute(css(".window"), "x") == "660"
  expect tab.attribute(css(".window"), "width") == "80"
  tab.click(css("#phone-0"))
  expect tab.count(css(".window")) == 0
}
