import test_tabs { css }
import ./helpers { paused_tab, percent_useful, twin_week, urgent_ones, was_useful }

with test_tabs

test "each figure matches a recount" {
  tab = paused_tab()
  week = twin_week()
  outbox = week.console().outbox
  messages = outbox.messages
  useful = messages.count(it => was_useful(it, week))
  waiting = messages.count(it => it.status == :waiting)
  urgent = percent_useful(urgent_ones(messages), week)
  expect tab.texts(css("#useful p")) == [
    "{percent_useful(messages, week)}%",
    "{useful} of {messages.size - waiting} · {urgent}% of urgent news",
  ]

  replaced = messages.count(it => it.status == :replaced)
  expired = messages.count(it => it.status == :expired)
  expect tab.texts(css("#waiting p"))
    == ["{waiting}", "{replaced} replaced and {expired} expired so far"]

  confirmed = messages.size - waiting - replaced - expired
  sent = Set.of(outbox.sends.map(send => send.update)).size
  expect tab.texts(css("#confirmed p"))
    == ["{confirmed}", "{sent - confirmed} more sent, with no receipt back"]

  texts = outbox.sends.count(send => send.channel == :text and send.at >= 1440)
  expect tab.texts(css("#spent p"))
    == ["₦{6 * texts} of ₦600", "{100 - texts} texts left at ₦6. Slide to set the budget."]
}

test "cutting the budget to nothing stops texts at once, and from then on" {
  tab = paused_tab()
  spent = twin_week().console().outbox.budget.days[1].spent
  tab.type("Daily text budget", "0")
  tab.click("+1 hour")
  expect spent > 0 and tab.texts(css("#spent .figure")) == ["₦{spent} of ₦{spent}"]
  expect tab.has_text(css("#spent"), "The new budget is ₦0.")
  tab.click("+1 day")
  expect tab.texts(css("#spent .figure")) == ["₦0 of ₦0"]
  tab.type("Daily text budget", "1200")
  expect tab.texts(css("#spent .figure")) == ["₦0 of ₦1,200"]
}
