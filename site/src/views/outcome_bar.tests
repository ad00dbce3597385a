import test_tabs { BrowserTab, css, open_tab, role, wait }
import ./helpers { paused_tab, tab_to }

with test_tabs

const console_bar = css("#strategy-learned .outcome-bar")

fn counts(tab: BrowserTab) -> List<Text> { tab.texts(role(:tooltip)) }

test "the counts under a resting pointer are up to date after half an hour" {
  (bar, expected) = each(
    (css("#bar-2100"), "11:00: 6 in time by push, 5 in time by text, 11 waiting"),
    (console_bar, "240 in time by push, 108 in time by text, 178 replaced, 59 expired, 22 waiting"),
  )
  tab = open_tab("/")
  tab.hover(bar)
  wait(15100ms)
  expect tab.texts(css(".clock")) == ["Tuesday 11:30"] and counts(tab) == [expected]
}

test "the comparison's bars show their counts when Tab scrolls the page to them" {
  set_time_limit(3m)
  tab = paused_tab()
  tab.resize(each(1280, 390), 800)
  expect tab.bounding_box(console_bar).y > 800.0
  tab_to(tab, console_bar)
  wait(1s)
  expect counts(tab)
    == ["231 in time by push, 102 in time by text, 173 replaced, 59 expired, 19 waiting"]
  for _ in 0..3 { tab.press("tab") }
  wait(1s)
  expect counts(tab) == ["251 in time by push, 198 replaced, 107 expired, 28 waiting"]
}
