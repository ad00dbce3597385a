import test_tabs { css, open_tab }

with test_tabs

test "the guide gives the rule for a network that isn't answering" {
  tab = open_tab("/")
  tab.click("How it works")
  expect tab.has_text(css("#trials"), "has had 3 texts since its last check-in or receipt")
  expect tab.has_text(css("#trials"), "one trial 60 minutes after the last text")
}

test "the guide explains the texting rules and their rehearsals" {
  tab = open_tab("/")
  tab.click("How it works")
  expect tab.texts(css("#guide-rules b")) == ["If unlikely to wake", "Always", "Never"]
  expect tab.texts(css("#guide-rehearsals b"))
    == ["A rehearsal", "Wasted", "Unannounced", "A target", "“Use this”"]
}

test "the guide explains a booked text" {
  tab = open_tab("/")
  tab.click("How it works")
  expect tab.texts(css("#guide-bookings b"))
    == ["“Text in 15 min”", "It goes in its minute,", "It's dropped,", "If there's no money,"]
}

test "the guide explains the slider and the bars" {
  tab = open_tab("/")
  tab.click("How it works")
  expect tab.texts(css("#guide-controls b"))
    == ["A finger sets the budget", "A bar shows its counts"]
}
