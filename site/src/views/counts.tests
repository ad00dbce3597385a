import test_tabs { BrowserTab, css, open_tab, role, wait }
import ./helpers { paused_tab, tab_to }

with test_tabs

const console_bar = css("#strategy-learned .outcome-bar")

fn counts(tab: BrowserTab) -> List<Text> { tab.texts(role(:tooltip)) }

test "the counts under a resting pointer are up to date after half an hour" {
  (bar, expected) = each(
    (css("#bar-2100"), "11:00: 6 in time by push, 5 in time by text, 11 waiting"),
    (console_bar, "240 in time by push, 108 in time by text, 178 replaced, 59 expired, 22 waiting"),
  )
  tab = open_tab("/")
  tab.hover(bar)
  wait(15100ms)
  expect tab.texts(css(".clock")) == ["Tuesday 11:30"] and counts(tab) == [expected]
}

test "the keyboard can read a strategy's counts" {
  tab = paused_tab()
  bar = css("#strategy-eager .outcome-bar")
  tab_to(tab, bar)
  wait(1s)
  expect counts(tab).first() == tab.attribute(bar, "aria-label")
}

test "the keyboard can read each half hour's counts, from one Tab stop" {
  tab = paused_tab()
  tab_to(tab, css("#bar-1860"))
  for key in ["right", "right", "left"] { tab.press(key) }
  wait(1s)
  expect counts(tab).first() == tab.attribute(css("#bar-1890"), "aria-label")
  tab.press("end")
  expect tab.is_focused(css("#bar-2730"))
  tab.press("home")
  tab.press("tab")
  expect tab.count(css(".bar:focus")) == 0
}

test "the keyboard reaches everything that has a tooltip" {
  set_time_limit(120s)
  tab = open_tab("/")
  for label in ["Pause", "Break Glo", "Blackout", "+1 hour"] { tab.click(label) }
  tipped = ":is([data-tip], .bar, .outcome-bar)"
  focused = css("{tipped}:focus")
  var reached = Set<Text>()
  for _ in 0..120 {
    tab.press("tab")

    // The right arrow goes on through a group that shares a Tab stop.
    while tab.count(focused) == 1 and reached.add(tab.name_of(focused)) { tab.press("right") }
  }

  expect reached.size > 0 and reached.size == tab.count(css(tipped))
}

test "the comparison's bars show their counts when Tab scrolls the page to them" {
  set_time_limit(3m)
  tab = paused_tab()
  tab.resize(each(1280, 390), 800)
  expect tab.bounding_box(console_bar).y > 800.0
  tab_to(tab, console_bar)
  wait(1s)
  expect counts(tab)
    == ["231 in time by push, 102 in time by text, 173 replaced, 59 expired, 19 waiting"]
  for _ in 0..3 { tab.press("tab") }
  wait(1s)
  expect counts(tab) == ["251 in time by push, 198 replaced, 107 expired, 28 waiting"]
}

const focused_bar = css(":is(.bar, .outcome-bar):focus")

// With an outage, the page has every kind of bar.
fn tab_with_outage() -> BrowserTab {
  tab = paused_tab()
  for label in ["Break all networks", "Blackout"] { tab.click(label) }
  tab
}

// Other tests check a bar's name against a recount, and against what it draws.
fn shows_counts_of(tab: BrowserTab, bar: Str) -> Bool { counts(tab) == [tab.name_of(bar)] }

test "every kind of bar's counts keep up with it, by pointer or keyboard, until Escape" {
  set_time_limit(3m)
  by_pointer = each(true, false)
  bar = each(css("#bar-2100"), css("#strategy-eager .outcome-bar"), css("#outages .outcome-bar"))
  tab = tab_with_outage()
  tab.click("Play")
  if by_pointer {
    tab.hover(bar)
  } else {
    tab.press("tab")
    tab.focus(bar)
  }

  var seen = Set<Text>()
  for _ in 0..12 {
    wait(500ms)
    expect shows_counts_of(tab, bar)
    _ = seen.add(tab.name_of(bar))
  }

  expect seen.size > 2
  tab.press("escape")
  wait(3s)
  expect counts(tab) == []
}

test "every bar shows its counts in the window as Tab or Shift+Tab reaches it, at any size" {
  set_time_limit(3m)
  (width, height) = each((1920, 1000), (1280, 400), (390, 800), (320, 240))
  tab = tab_with_outage()
  tab.resize(width, height)
  tab.focus(css("#phone-47"))
  for key in ["tab", "shift+tab"] {
    var reached = 0
    while reached < if key == "tab" { 6 } else { 5 } {
      tab.press(key)
      if tab.count(focused_bar) == 0 { continue }
      reached += 1
      wait(1s)
      expect shows_counts_of(tab, focused_bar)
      box = tab.bounding_box(role(:tooltip))
      expect 0.0 <= box.x and box.x + box.width <= F64(width)
      expect 0.0 <= box.y and box.y + box.height <= F64(height)
    }
  }

  expect tab.is_focused(css("#bar-1860"))
}

test "one bar shows its counts at a time, and a tap shows none" {
  set_time_limit(3m)
  tab = paused_tab()
  other = css("#strategy-push_only .outcome-bar")
  tab.tap(console_bar)
  wait(1s)
  expect counts(tab) == []
  tab.press("tab")
  wait(1s)
  expect shows_counts_of(tab, focused_bar)
  tab.hover(other)
  wait(1s)
  expect shows_counts_of(tab, other)
  tab.press("tab")
  wait(1s)
  expect shows_counts_of(tab, focused_bar)
}

test "a bar that Tab scrolls under a resting pointer doesn't take the counts from the keyboard" {
  set_time_limit(3m)
  tab = paused_tab()
  tab.scroll_by(css("#useful"), 0.0, 2000.0)
  tab.hover(css("#strategy-push_only .outcome-bar"))
  tab.focus(css("#phone-0"))
  wait(1s)
  expect tab.count(css(".outcome-bar:hover")) == 0
  tab_to(tab, console_bar)
  wait(1s)
  expect tab.count(css(".outcome-bar:hover")) == 1 and shows_counts_of(tab, console_bar)
}
