import test_tabs { BrowserTab, css, open_blank_tab }
import ./helpers { paused_tab, percent_useful, twin_week, urgent_ones, was_useful }

with test_tabs

test "each figure matches a recount" {
  tab = paused_tab()
  week = twin_week()
  outbox = week.console().outbox
  messages = outbox.messages
  useful = messages.count(it => was_useful(it, week))
  waiting = messages.count(it => it.status == :waiting)
  urgent = percent_useful(urgent_ones(messages), week)
  expect tab.texts(css("#useful p")) == [
    "{percent_useful(messages, week)}%",
    "{useful} of {messages.size - waiting} · {urgent}% of urgent news",
  ]

  replaced = messages.count(it => it.status == :replaced)
  expired = messages.count(it => it.status == :expired)
  expect tab.texts(css("#waiting p"))
    == ["{waiting}", "{replaced} replaced and {expired} expired so far"]

  confirmed = messages.size - waiting - replaced - expired
  sent = Set.of(outbox.sends.map(send => send.update)).size
  expect tab.texts(css("#confirmed p"))
    == ["{confirmed}", "{sent - confirmed} more sent, with no receipt back"]

  texts = outbox.sends.count(send => send.channel == :text and send.at >= 1440)
  expect tab.texts(css("#spent p"))
    == ["₦{6 * texts} of ₦600", "{100 - texts} texts left at ₦6. Slide to set the budget."]
}

test "cutting the budget to nothing stops texts at once, and from then on" {
  tab = paused_tab()
  spent = twin_week().console().outbox.budget.days[1].spent
  tab.type("Daily text budget", "0")
  tab.click("+1 hour")
  expect spent > 0 and tab.texts(css("#spent .figure")) == ["₦{spent} of ₦{spent}"]
  expect tab.has_text(css("#spent"), "The new budget is ₦0.")
  tab.click("+1 day")
  expect tab.texts(css("#spent .figure")) == ["₦0 of ₦0"]
  tab.type("Daily text budget", "1200")
  expect tab.texts(css("#spent .figure")) == ["₦0 of ₦1,200"]
}

const slider = "Daily text budget"

fn touch_tab() -> BrowserTab {
  tab = open_blank_tab()
  tab.add_touch_screen()
  tab.resize(390, 800)
  tab.visit("/")
  tab.click("Pause")
  tab
}

fn spending(tab: BrowserTab) -> Text { tab.texts(css("#spent .figure"))[0] }

test "a swipe up the page from either end of the slider leaves the budget alone" {
  tab = touch_tab()
  before = tab.bounding_box(slider)
  x = each(2.0, before.width - 2.0)
  tab.finger_down(slider, x, 10.0)
  tab.finger_move(slider, x, -190.0)
  expect tab.bounding_box(slider).y < before.y - 100.0 and spending(tab) == "₦126 of ₦600"
  tab.finger_up()
  expect spending(tab) == "₦126 of ₦600" and tab.value(slider) == "600"
}

test "a finger that slides along the slider sets the budget" {
  tab = touch_tab()
  width = tab.bounding_box(slider).width
  tab.finger_down(slider, width / 3.0, 10.0)
  tab.finger_move(slider, width - 2.0, 10.0)
  tab.finger_up()
  expect spending(tab) == "₦126 of ₦1,800" and tab.value(slider) == "1800"
}
