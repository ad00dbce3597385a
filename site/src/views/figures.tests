import test_tabs { css }
import ../simulation/helpers as simulation_helpers { opening_week }
import ./helpers { paused_tab, percent_useful, urgent_ones, was_useful }

with test_tabs

test "each figure matches a recount" {
  tab = paused_tab()
  week = opening_week()
  outbox = week.console().outbox
  messages = outbox.messages
  useful = messages.count(it => was_useful(it, week))
  waiting = messages.count(it => it.status == :waiting)
  urgent = percent_useful(urgent_ones(messages), week)
  expect tab.texts(css("#useful p")) == [
    "{percent_useful(messages, week)}%",
    "{useful} of {messages.size - waiting} · {urgent}% of urgent news",
  ]

  replaced = messages.count(it => it.status == :replaced)
  expired = messages.count(it => it.status == :expired)
  expect tab.texts(css("#waiting p"))
    == ["{waiting}", "{replaced} replaced and {expired} expired so far"]

  confirmed = messages.size - waiting - replaced - expired
  sent = Set.of(outbox.sends.map(send => send.update)).size
  expect tab.texts(css("#confirmed p"))
    == ["{confirmed}", "{sent - confirmed} more sent, with no receipt back"]

  texts = outbox.sends.count(send => send.channel == :text and send.at >= 1440)
  expect tab.texts(css("#spent p"))
    == ["₦{6 * texts} of ₦600", "{100 - texts} texts left at ₦6. Slide to set the budget."]
}
