import test_tabs { css, wait }
import ../rules/update { Update }
import ../simulation/helpers as simulation_helpers { opening_week }
import ./helpers { paused_tab }

test "the screen has the phone's last four updates, newest first" with test_tabs {
  tab = paused_tab()
  tab.click(css("#phone-5"))
  shown = opening_week().console().network.handsets[5].screen.reversed()
  expect tab.texts(css(".lock-screen .title"))
    == shown[..4].map(it => "{it.update.stage.label} #{it.update.order}")
}

test "a text is on the screen a minute before it counts as confirmed" with test_tabs {
  tab = paused_tab()
  newest = css(".lock-screen li:first-child p")
  tab.click("Text ₦6: order 1118")
  tab.click("Play")
  wait(600ms)
  expect tab.texts(newest) == ["On the way #1118", "Tue 11:01 by text", "No receipt"]
  wait(500ms)
  expect tab.texts(newest) == ["On the way #1118", "Tue 11:01 by text", "Confirmed"]
}

test "a drop says why it happened" {
  update = Update { order: 1, phone: 0, stage: :packed, created_at: 600 }
  expect describe(Drop { update, channel: :push, at: 749 })
    == "Mon 12:29: hid “Packed”, which came after newer news."
  expect describe(Drop { update, channel: :push, at: 750 })
    == "Mon 12:30: hid “Packed”, which expired on its way."
}

test "a phone mentions only what it hid itself, and only today" with test_tabs {
  tab = paused_tab()
  var week = opening_week()
  expect week.console().network.drops.map(drop => (drop.update.phone, drop.at)) == [(22, 920)]
  expect tab.is_visible("On Funke's screen") and tab.count(css(".dropped")) == 0

  for label in ["Break Airtel", "Congestion", "+1 hour", "+1 hour", "+1 hour"] { tab.click(label) }
  week.start_outage([:airtel], :congestion, 180)
  week.run_until(week.now + 180)
  todays = week.console().network.drops.filter(drop => drop.at >= 1440)
  expect todays.any(drop => 12 <= drop.update.phone < 24)
  for phone in 12..24 {
    tab.click(css("#phone-{phone}"))
    own = todays.last_where(drop => drop.update.phone == phone)
    expect tab.texts(css(".dropped")).first() == own.map(drop => describe(drop))
  }
}
