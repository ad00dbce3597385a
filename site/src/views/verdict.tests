import test_tabs { css }
import ../simulation/helpers as simulation_helpers { opening_week }
import ./helpers { paused_tab, percent_useful, skip_to_sunday_midnight, urgent_ones }

with test_tabs

test "the week stops on Sunday night, with a verdict that matches a recount" {
  tab = paused_tab()
  skip_to_sunday_midnight(tab)
  expect tab.texts(css(".clock")) == ["Sunday 23:59"]
  expect tab.is_disabled("Play") and tab.is_disabled("+1 hour") and tab.is_disabled("Break Glo")

  var week = opening_week()
  week.run_until(7 * 1440)
  shares = week.runs.map(run => percent_useful(urgent_ones(run.outbox.messages), week))
  bill = 6 * week.console().outbox.sends.count(send => send.channel == :text)
  expect tab.texts(css("#verdict h2, #verdict p")) == [
    "The week is over. {shares[0]}% of urgent news arrived in time.",
    "Texts cost ₦{bill.with_commas()}. Without them, it would have been {shares[3]}%.",
  ]

  tab.click("Replay this week")
  expect tab.count(css("#verdict")) == 0 and tab.texts(css(".clock")) == ["Tuesday 11:00"]
}

test "the second week has a verdict of its own" {
  set_time_limit(120s)
  tab = paused_tab()
  for label in ["Start over", "Try another week"] { tab.click(label) }
  skip_to_sunday_midnight(tab)
  expect tab.texts(css("#verdict h2, #verdict p")) == [
    "The week is over. 80% of urgent news arrived in time.",
    "Texts cost ₦4,200. Without them, it would have been 38%.",
  ]
}

test "a replay forgets the outages and the picked day, and another week differs" {
  tab = paused_tab()
  opening = tab.texts(css(".figures p"))
  tab.click("Break Glo")
  tab.click("Blackout")
  for _ in 0..2 { tab.click("+1 day") }
  tab.click(css("[role=tab]:nth-child(3)"))
  tab.click("Start over")
  tab.click("Replay this week")
  expect tab.texts(css(".figures p")) == opening and tab.count(css("#outages li")) == 0
  expect tab.has_text(css("[role=tab][aria-selected=true]"), "Tue")
  tab.click("Start over")
  tab.click("Try another week")
  expect tab.texts(css(".figures p")) != opening
}

test "a replay has the chosen budget from Monday on" {
  tab = paused_tab()
  tab.type("Daily text budget", "0")
  tab.click("Start over")
  tab.click("Replay this week")
  expect tab.texts(css("#strategy-learned dd")) == tab.texts(css("#strategy-push_only dd"))
}
