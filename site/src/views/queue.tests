import test_tabs { BrowserTab, becomes_true, css, wait }
import ../simulation/helpers as simulation_helpers { opening_week }
import ./helpers { paused_tab, spending, step, tab_to, use_rules }

with test_tabs

const text_button = "Text ₦6: order 1118"

test "the queue follows the chosen phone, and explains each wait" {
  tab = paused_tab()

  // The odds are (200 + 142 / 3) / 3 and (200 + 80 / 3) / 3.
  expect tab.texts(css(".queue li p")) == [
    "Order accepted #1129",
    "2 h 22 min left",
    "Waiting for it to wake. It's 82% likely to wake in time, as it did on 1 of 1 earlier day.",
    "On the way #1118",
    "1 h 20 min left · replaced “Packed”",
    "Waiting for it to wake. It's 75% likely to wake in time, as it did on 1 of 1 earlier day.",
  ]
  tab.click(css("#phone-6"))
  expect tab.texts(css(".queue .why"))
    == ["Saving the money. What's left, enough for 79 texts, is kept for more urgent news."]
  tab.click(css("#phone-0"))
  expect tab.has_text(css(".queue"), "Nothing is waiting.")
}

test "a text sent by hand is paid for once, and waits for its receipt" {
  tab = paused_tab()
  expect spending(tab) == "₦126 of ₦600"
  confirmed = tab.texts(css("#confirmed .figure"))
  tab.double_click(text_button)
  expect spending(tab) == "₦132 of ₦600"
  expect tab.texts(css("#confirmed .figure")) == confirmed
  expect tab.is_disabled(text_button) and tab.is_visible("Sent, but not confirmed.")
  tab.click("Play")
  wait(1100ms)
  expect tab.texts(css(".queue .title")) == ["Order accepted #1129"]
}

test "the lead can't text by hand once the budget has gone" {
  tab = paused_tab()
  expect not tab.is_disabled(text_button)
  tab.type("Daily text budget", "60")
  expect tab.is_disabled(text_button)
}

test "the lead can't text by hand in an update's last minute, and is told why" {
  tab = paused_tab()
  tab.click(css("#phone-40"))
  tab.click("+1 hour")
  step(tab, 46)
  expect tab.has_text(css(".queue"), "2 min left") and not tab.is_disabled("Text ₦6: order 1095")
  step(tab, 1)
  expect tab.has_text(css(".queue"), "Too late for a text. It would land as the update expires.")
  expect tab.is_disabled("Text ₦6: order 1095")
}

test "a text that's held back for its network gives the next trial, which a text by hand puts off" {
  var week = opening_week()
  week.set_daily_limit(1800)
  week.start_outage([:glo], :blackout, 180)
  week.run_until(week.now + 60)
  to_glo =
    week.console().outbox.sends.filter(it => it.channel == :text and it.update.phone / 12 == 2)
  expect to_glo.last()?.at == 1440 + 11 * 60 + 2

  tab = paused_tab()
  tab.type("Daily text budget", "1800")
  for label in ["Break Glo", "Blackout", "+1 hour"] { tab.click(label) }
  tab.click(css("#phone-32"))
  held = "Holding back a text. Its network is not answering. The next trial is at"
  expect tab.texts(css(".queue .why")) == ["{held} 12:02.", "{held} 12:02."]
  expect spending(tab) == "₦228 of ₦1,800"
  tab.click("Text ₦6: order 1121")
  expect spending(tab) == "₦234 of ₦1,800"
  expect tab.texts(css(".queue .why"))
    == ["Sent, but not confirmed. No receipt has come back.", "{held} 13:00."]
}

test "Always is given as the reason for a text, which goes in the next minute" {
  tab = paused_tab()
  usual = "If unlikely to wake"
  use_rules(tab, [usual, usual, "Always", usual, usual])
  expect tab.texts(css(".queue .why")) == [
    "Waiting for it to wake. It's 82% likely to wake in time, as it did on 1 of 1 earlier day.",
    "Paying for a text. Your rule for this stage is Always.",
  ]
  expect spending(tab) == "₦126 of ₦600" and not tab.is_disabled(text_button)
  step(tab, 1)
  expect tab.texts(css(".queue button"))
    == ["Text ₦6", "Text in 15 min", "Texted", "Text in 15 min"]
}

test "Never is given as the reason for waiting, and a text by hand still goes" {
  tab = paused_tab()
  use_rules(tab, ["Never"; 5])
  for label in ["Break all networks", "Data down"] { tab.click(label) }
  ruled_out = "Not texting. Your rule for this stage is Never."
  expect tab.texts(css(".queue .why")) == [ruled_out, ruled_out]
  tab.click(text_button)
  expect tab.texts(css(".queue .why"))
    == [ruled_out, "Sent, but not confirmed. No receipt has come back."]
  expect spending(tab) == "₦132 of ₦600"
  for label in ["+1 day", "Texting rules"] { tab.click(label) }
  expect tab.texts(css("#strategy-learned dl div:last-child dd")) == ["₦732"]
  expect tab.is_visible("The rehearsals leave out your 1 text by hand.")
}

fn is_cut_short(tab: BrowserTab) -> Bool {
  (box, last) = (tab.bounding_box(css(".queue")), tab.bounding_box(css(".queue li:last-child")))
  last.y + last.height > box.y + box.height
}

test "the keyboard can scroll to the end of a long queue, without going through its buttons" {
  tab = paused_tab()
  tab.resize(390, 800)
  tab.type("Daily text budget", "0")
  tab.click(css("#phone-46"))
  expect is_cut_short(tab)
  tab_to(tab, css(".queue"))
  tab.press("end")
  expect becomes_true(5s, () => not is_cut_short(tab))
}
