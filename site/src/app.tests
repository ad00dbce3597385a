import test_tabs { css, open_tab, wait }
import ./views/helpers { row_figures, spending }

with test_tabs

test "the example in README.md runs as shown" {
  tab = open_tab("/")
  wait(each(0s, 3s))
  tab.click("Pause")
  if tab.texts(css(".clock")) != ["Tuesday 11:00"] {
    for label in ["Start over", "Replay this week"] { tab.click(label) }
  }

  tab.click("Break MTN")
  expect tab.has_text(css("button[aria-label=\"Data down\"]"), "Data down for 3 h")
  for label in ["Data down", "+1 hour"] { tab.click(label) }
  expect tab.texts(css("#carrier-mtn .heard")) == ["Gone quiet"]
  expect tab.is_visible("3 of 9 arrived in time, against 0 with no texts.")

  for _ in 0..3 { tab.click("+1 hour") }
  expect tab.texts(css(".clock")) == ["Tuesday 15:00"] and spending(tab) == "₦408 of ₦600"
  expect tab.is_visible("12 of 28 arrived in time, against 3 with no texts.")

  tab.click("Texting rules")
  tab.type("Target for urgent news, in %", "85")
  expect row_figures(tab, "₦900 a day") == "66% 87% ₦1,482 ₦264 8"
  expect tab.is_visible("The lowest budget that reaches 85% is ₦900 a day.")
  for title in ["What happened", "₦600 a day"] {
    expect row_figures(tab, title) == "60% 82% ₦1,008 ₦126 11"
  }

  tab.click("Use this: ₦900 a day")
  expect spending(tab) == "₦408 of ₦900"
}

test "the clock runs at the chosen speed, and stops when it's paused" {
  tab = open_tab("/")
  wait(5100ms)
  expect tab.texts(css(".clock")) == ["Tuesday 11:10"]
  tab.click("Fast")
  wait(1050ms)
  tab.click("Pause")
  wait(5s)
  expect tab.texts(css(".clock")) == ["Tuesday 12:10"]
  tab.click("+1 hour")
  tab.click("+1 day")
  expect tab.texts(css(".clock")) == ["Wednesday 13:10"]
}

test "the week doesn't slip by in a hidden tab" {
  tab = open_tab("/")
  tab.hide()
  wait(1m)
  tab.show()
  expect tab.texts(css(".clock")) == ["Tuesday 11:00"]
}

test "the keys drive the clock, and open the guide" {
  tab = open_tab("/")
  for key in ["p", "m", "h", "d"] { tab.press(key) }
  wait(5s)
  expect tab.texts(css(".clock")) == ["Wednesday 12:01"]
  tab.press("?")
  expect tab.texts(css(".lifetime b")) == ["3 h", "2 h 30 min", "1 h 30 min", "25 min", "2 h"]
  tab.press("d")
  tab.click("Close")
  expect tab.texts(css(".clock")) == ["Wednesday 12:01"]
}

test "a key opens the texting rules, and the clock's keys do nothing until they're closed" {
  tab = open_tab("/")
  for key in ["r", "d", "m"] { tab.press(key) }
  wait(5s)
  expect tab.is_visible("What happened") and tab.texts(css(".clock")) == ["Tuesday 11:00"]
  tab.press("escape")
  wait(1100ms)
  expect tab.texts(css(".clock")) == ["Tuesday 11:02"]
}

test "the page fits a phone, a tablet and a small laptop" {
  tab = open_tab("/")
  tab.click("Pause")
  for width in [360, 800, 1130] {
    tab.resize(width, 800)
    expect not tab.overflows_horizontally(css("html"))
  }
}

test "the top bar is one row on a laptop" {
  tab = open_tab("/")
  tab.resize(1265, 800)
  expect tab.bounding_box("Pause").y < tab.bounding_box("Texting rules").y + 10.0
}

test "random use never breaks the page" {
  set_time_limit(120s)
  tab = open_tab("/")
  tab.run_random_steps(80)
  expect tab.count(css(".tile")) == 48
}
