import test_tabs { css, wait }
import ../simulation/helpers as simulation_helpers { opening_week }
import ./helpers { paused_tab }

with test_tabs

test "each phone shows its own state, its own pile, and what has just landed on it" {
  tab = paused_tab()
  tab.click("+1 hour")
  var week = opening_week()
  week.run_until(week.now + 60)
  for phone, customer in week.city.customers {
    pile = week.console().outbox.messages.filter(it => it.update.phone == phone and it.is_waiting())
    is_lit = week.console().network.handsets[phone].screen.any(it => it.shown_at > week.now - 4)
    expect tab.count(css("#phone-{phone} .state-{customer.diary.at(week.now).name}")) == 1
    expect tab.count(css("#phone-{phone} .token")) == pile.size
    expect tab.count(css("#phone-{phone} .token.sent")) == pile.count(it => it.was_sent())
    expect tab.is_visible(css("#phone-{phone} .landing")) == is_lit
  }

  expect tab.texts(css(".heard"))
    == Carrier.all.map(it => "{tab.count(css("#carrier-{it.name} .state-online"))} online")
}

test "picking a phone names its owner and its state" {
  tab = paused_tab()
  tab.click("Fatima: Battery dead, 2 waiting")
  expect tab.has_text(css("#inspector h2"), "Fatima in ")
  expect tab.texts(css("#inspector .badge")) == ["Battery dead"]
}

test "picking a phone brings its details to the top of a narrow screen, and leaves a wide one alone" {
  tab = paused_tab()
  width = each(390, 1120, 1121)
  tab.resize(width, 700)
  top = tab.bounding_box(css("#inspector")).y
  tab.click(css("#phone-3"))
  wait(2s)
  expect top > 100.0
  expect (tab.bounding_box(css("#inspector")).y - if width > 1120 { top } else { 0.0 }).abs() < 1.0
}
