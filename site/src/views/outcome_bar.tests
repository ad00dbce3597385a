import test_tabs { BrowserTab, css, open_tab, role, wait }

with test_tabs

const console_bar = css("#strategy-learned .outcome-bar")

fn counts(tab: BrowserTab) -> List<Text> { tab.texts(role(:tooltip)) }

test "the counts under a resting pointer are up to date after half an hour" {
  (bar, expected) = each(
    (css("#bar-2100"), "11:00: 6 in time by push, 5 in time by text, 11 waiting"),
    (console_bar, "240 in time by push, 108 in time by text, 178 replaced, 59 expired, 22 waiting"),
  )
  tab = open_tab("/")
  tab.hover(bar)
  wait(15100ms)
  expect tab.texts(css(".clock")) == ["Tuesday 11:30"] and counts(tab) == [expected]
}
