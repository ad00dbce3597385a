import test_tabs { BrowserTab, css }
import ../simulation/helpers as simulation_helpers { opening_week }
import ./helpers { paused_tab, was_useful }

with test_tabs

fn inject(tab: BrowserTab, network: Str, fault: Str) {
  tab.click("Break {network}")
  tab.click(fault)
}

test "an outage stops only its own network, is noticed, and ends on time" {
  tab = paused_tab()
  inject(tab, "Airtel", "Blackout")
  tab.click("+1 hour")
  expect tab.texts(css("#carrier-airtel .fault")) == ["Blackout"] and tab.count(css(".fault")) == 1
  expect tab.texts(css(".heard")).map(it => it == "Gone quiet") == [false, true, false, false]
  expect 0 < tab.count(css(".cut-off")) == tab.count(css("#carrier-airtel .state-online"))
  tab.click("+1 hour")
  tab.click("+1 hour")
  expect tab.count(css(".fault")) == 0 and not tab.is_visible("Gone quiet")
}

test "an outage's report matches a recount of its own network's updates" {
  tab = paused_tab()
  tab.type("Length of an outage", "for 1 h")
  inject(tab, "MTN", "Data down")
  tab.click("+1 day")

  var week = opening_week()
  week.start_outage([:mtn], :data_down, 60)
  week.run_until(week.now + 1440)
  during = week.runs.map(
    run => run.outbox.messages.filter(
      it => it.update.phone < 12 and 2100 <= it.update.created_at < 2160
    )
  )
  useful = during.map(messages => messages.count(it => was_useful(it, week)))
  expect useful[0] > useful[3]
  expect tab.texts(css("#outages li p")) == [
    "From Tue 11:00, for 1 h",
    "{useful[0]} of {during[0].size} arrived in time, against {useful[3]} with no texts.",
  ]
}

test "nothing is confirmed in a total blackout" {
  tab = paused_tab()
  before = tab.texts(css("#confirmed .figure"))
  inject(tab, "all networks", "Blackout")
  tab.click("+1 hour")
  expect tab.texts(css("#confirmed .figure")) == before
  tab.click("End Blackout on all networks")
  tab.click("+1 hour")
  expect tab.is_visible("From Tue 11:00, for 1 h")
  expect tab.texts(css("#confirmed .figure")) != before
}

test "the same outage can't be started twice, and one that's taken back leaves no report" {
  tab = paused_tab()
  inject(tab, "Glo", "Congestion")
  expect tab.texts(css("#outages h3")) == ["Congestion on Glo"]
  tab.click("Break Glo")
  expect tab.is_disabled(css("button[aria-label=Congestion]"))
  tab.click("End now: Congestion on Glo")
  expect tab.count(css("#outages h3, .fault")) == 0
}

test "an outage that outlasts the week runs to midnight, and is then too late to end" {
  tab = paused_tab()
  for _ in 0..5 { tab.click("+1 day") }
  for _ in 0..2 { tab.click("+1 hour") }
  tab.type("Length of an outage", "for 12 h")
  inject(tab, "Glo", "Blackout")
  expect tab.is_visible("From Sun 13:00, for 11 h") and tab.is_visible("End Blackout on Glo")
  tab.click("+1 day")
  expect tab.texts(css(".fault")) == ["Blackout"] and not tab.is_visible("End Blackout on Glo")
}
