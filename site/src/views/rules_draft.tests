import test_tabs { css, open_tab, wait }
import ./helpers {
  draft, paused_tab, row_figures, skip_to_sunday_midnight, spending, tab_to, use_rules,
}

with test_tabs

const opening_figures = "58% 78% ₦726 ₦108 10"
const titles = css("dialog tbody b")

test "the table opens with the real week, and a rehearsal at each budget, while the clock holds" {
  tab = open_tab("/")
  tab.click("Texting rules")
  expect Stage.all.all(stage => tab.value(stage.label) == "if_unlikely")
  expect tab.texts(titles) == [
    "What happened", "₦300 a day", "₦600 a day", "₦900 a day", "₦1,200 a day", "₦1,500 a day",
    "₦1,800 a day",
  ]
  expect tab.texts(css("tr:has(.mine) b")) == ["₦600 a day"]
  expect row_figures(tab, "What happened") == opening_figures
  expect row_figures(tab, "₦600 a day") == opening_figures
  expect row_figures(tab, "₦900 a day") == "64% 85% ₦1,098 ₦216 7"
  expect tab.has_text(css("#rehearsed"), "from Mon 00:00 to Tue 11:00")
  expect tab.texts(css(".clock")) == ["Tuesday 11:00"]
}

test "a draft changes only the rehearsals, and Escape drops it" {
  set_time_limit(120s)
  tab = paused_tab()
  tab.click("Texting rules")
  draft(tab, ["Never", "Never", "Never", "Always", "Never"])
  for title in ["₦600 a day", "₦900 a day", "₦1,800 a day"] {
    expect row_figures(tab, title) == "56% 71% ₦486 ₦84 11"
  }

  expect row_figures(tab, "What happened") == opening_figures
  tab.press("escape")
  skip_to_sunday_midnight(tab)
  tab.click("Texting rules")
  expect Stage.all.all(stage => tab.value(stage.label) == "if_unlikely")
  expect row_figures(tab, "What happened") == "57% 76% ₦4,200 ₦726 65"
  expect row_figures(tab, "₦600 a day") == "57% 76% ₦4,200 ₦726 65"
}

test "no row shows an earlier draft's figures, even if that's still being worked out" {
  tab = paused_tab()
  tab.click("Texting rules")
  expect row_figures(tab, "₦600 a day") == opening_figures
  rehearsed = css("dialog tbody tr:not(:first-child) .figure")
  tab.type("On the way", "Always")
  expect tab.texts(rehearsed) == List.filled(30, "…") and tab.is_visible("Rehearsing…")

  // A worker's job takes 10 ms here, so the first draft's are due before the second's.
  wait(6ms)
  draft(tab, ["Never", "Never", "Never", "Always", "Never"])
  wait(6ms)
  expect tab.texts(rehearsed) == List.filled(30, "…")
  expect row_figures(tab, "₦600 a day") == "56% 71% ₦486 ₦84 11"
}

test "a rehearsal has the outages as they ran, even one that was ended by hand" {
  tab = paused_tab()
  for label in ["Break all networks", "Blackout"] { tab.click(label) }
  is_ended = each(false, true)
  if is_ended {
    for label in ["+1 hour", "End Blackout on all networks"] { tab.click(label) }
  }

  for label in ["+1 day", "Texting rules"] { tab.click(label) }
  happened = row_figures(tab, "What happened")
  expect row_figures(tab, "₦600 a day") == happened
  expect (happened == "51% 71% ₦1,326 ₦264 25") == not is_ended
}

test "the table says when its rehearsals leave out a text by hand" {
  tab = paused_tab()
  tab.click("Texting rules")
  expect tab.count(css("#left-out")) == 0
  for label in ["Close", "Text ₦6: order 1118", "Texting rules"] { tab.click(label) }
  expect tab.texts(css("#left-out")) == ["The rehearsals leave out your 1 text by hand."]
  expect row_figures(tab, "What happened") == "58% 78% ₦732 ₦108 10"
  expect row_figures(tab, "₦600 a day") == opening_figures
}

test "a budget between the usual ones gets a rehearsal of its own" {
  tab = paused_tab()
  tab.type("Daily text budget", "420")
  tab.click("Texting rules")
  expect tab.texts(titles)[..4] == ["What happened", "₦300 a day", "₦420 a day", "₦600 a day"]
  expect tab.count(titles) == 8 and tab.texts(css("tr:has(.mine) b")) == ["₦420 a day"]
  rehearsed = row_figures(tab, "₦420 a day")
  for label in ["Close", "Start over", "Replay this week", "Texting rules"] { tab.click(label) }
  expect row_figures(tab, "What happened") == rehearsed and rehearsed != opening_figures
}

test "a rehearsal that's put in force and replayed is what happens" {
  set_time_limit(120s)
  tab = paused_tab()
  skip_to_sunday_midnight(tab)
  tab.click("Texting rules")
  draft(tab, ["Never", "Never", "Always", "Always", "Never"])
  expect row_figures(tab, "₦900 a day") == "62% 88% ₦6,246 ₦1,068 35"
  tab.click("Use this: ₦900 a day")
  tab.click("Replay this week")
  skip_to_sunday_midnight(tab)
  tab.click("Texting rules")
  expect row_figures(tab, "What happened") == "62% 88% ₦6,246 ₦1,068 35"
  expect tab.texts(css("tr:has(.mine) b")) == ["₦900 a day"]
}

test "another week keeps the rules too, from Monday on" {
  tab = paused_tab()
  use_rules(tab, ["Never"; 5])
  for label in ["Start over", "Try another week"] { tab.click(label) }
  expect tab.texts(css("#strategy-learned dd")) == tab.texts(css("#strategy-push_only dd"))
}

test "using a budget below today's spending stops texts until midnight, as the slider does" {
  tab = paused_tab()
  for _ in 0..4 { tab.click("+1 hour") }
  expect spending(tab) == "₦384 of ₦600"
  for label in ["Texting rules", "Use this: ₦300 a day"] { tab.click(label) }
  expect tab.count(css("dialog")) == 0 and tab.value("Daily text budget") == "300"
  for _ in 0..8 { tab.click("+1 hour") }
  expect spending(tab) == "₦384 of ₦384"
  tab.click("+1 hour")
  expect spending(tab) == "₦0 of ₦300"
}

test "closing the table leaves the rules and the budget alone" {
  tab = paused_tab()
  tab.click("Texting rules")
  draft(tab, ["Never"; 5])
  for label in ["Close", "Texting rules"] { tab.click(label) }
  expect Stage.all.all(stage => tab.value(stage.label) == "if_unlikely")
  expect tab.value("Daily text budget") == "600"
}

test "the keyboard can draft a rule and use it, and keeps its place as the figures come in" {
  tab = paused_tab()
  tab_to(tab, "Texting rules")
  tab.press("enter")
  tab_to(tab, "Packed")
  tab.press("down")
  tab_to(tab, "Use this: ₦900 a day")
  wait(1s)
  tab.press("enter")
  expect tab.is_focused("Texting rules") and tab.value("Daily text budget") == "900"
  tab.press("enter")
  expect tab.value("Packed") == "always"
}

const target_field = "Target for urgent news, in %"
const on_target = css("tr:has(.on-target) b")
const finding = css("#finding")

test "a target marks the lowest budget that reaches it, or says that none does" {
  tab = paused_tab()
  tab.click("Texting rules")
  wait(1s)
  expect tab.count(on_target) == 0 and tab.texts(finding).join("") == ""
  for (typed, budget) in [("85", "₦900"), ("86", "₦1,200"), ("78", "₦600"), ("1", "₦300")] {
    tab.type(target_field, typed)
    expect tab.texts(on_target) == ["{budget} a day"]
    expect tab.texts(finding) == ["The lowest budget that reaches {typed}% is {budget} a day."]
  }

  tab.type(target_field, "100")
  expect tab.count(on_target) == 0 and tab.texts(finding) == ["No rehearsal reaches 100%."]
}

test "a bad target marks nothing and says why, and an empty one says nothing" {
  tab = paused_tab()
  tab.click("Texting rules")
  wait(1s)
  for typed in ["0", "85.5", "abc", "101"] {
    tab.type(target_field, "85")
    tab.type(target_field, typed)
    expect tab.count(on_target) == 0 and tab.attribute(target_field, "aria-invalid") == "true"
    expect tab.texts(finding) == ["The target has to be a whole percent from 1 to 100."]
  }

  tab.type(target_field, "")
  expect tab.count(on_target) == 0 and tab.texts(finding).join("") == ""
}

test "the target's mark goes with the draft that earned it" {
  tab = paused_tab()
  tab.click("Texting rules")
  tab.type(target_field, "71")
  wait(1s)
  expect tab.texts(on_target) == ["₦600 a day"]
  draft(tab, ["Never"; 5])
  expect tab.count(on_target) == 0 and tab.texts(finding) == ["Rehearsing…"]
  wait(1s)
  expect tab.count(on_target) == 0 and tab.texts(finding) == ["No rehearsal reaches 71%."]
}

test "the draft and its table fit a phone and a tablet, with both marks on one row" {
  tab = paused_tab()
  width = each(390, 770)
  tab.resize(width, 800)
  tab.click("Texting rules")
  tab.type(target_field, "78")
  wait(1s)
  expect tab.count(css("tr:has(.mine):has(.on-target)")) == 1
  expect not tab.overflows_horizontally(css("dialog"))
  last = tab.bounding_box("Use this: ₦1,800 a day")
  expect last.x + last.width <= F64(width) - 24.0
  tab.click("Use this: ₦1,800 a day")
  expect tab.value("Daily text budget") == "1800"
}
