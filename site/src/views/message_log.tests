import test_tabs { css, open_tab, wait }

with test_tabs

test "the log tells an order's story, newest first" {
  tab = open_tab("/")
  tab.click("Text ₦6: order 1118")
  wait(1100ms)
  tab.click("Message log")
  tab.type(css("dialog input[type=search]"), "#1118")
  wait(1s)
  expect tab.texts(css("tbody .toned")) == ["In time by text", "Replaced", "Replaced"]
  expect tab.texts(css("tbody tr:first-child > *")) == [
    "Tue 10:50", "#1118", "On the way", "Funke", "Airtel", "In time by text", "Text 11:00",
    "Tue 11:02", "11",
  ]
}

test "the clock holds still while the log is open" {
  tab = open_tab("/")
  tab.click("Message log")
  wait(10s)
  tab.press("escape")
  wait(1100ms)
  expect tab.texts(css(".clock")) == ["Tuesday 11:02"]
}
