import test_tabs { css }
import ../simulation/helpers as simulation_helpers { opening_week }
import ./helpers { paused_tab, percent_useful }

with test_tabs

test "each day's share, and each bar's words, match a recount" {
  tab = paused_tab()
  week = opening_week()
  messages = week.console().outbox.messages
  shares = [0, 1].map(
    day => "{percent_useful(messages.filter(it => it.update.created_at / 1440 == day), week)}%"
  )
  expect tab.texts(css("[role=tab] b"))[..3] == shares + ["–"]

  tab.click("Mon {shares[0]}")
  var drawn = 0
  for from in 420..1320 by 30 {
    inside = messages.filter(it => from <= it.update.created_at < from + 30)
    drawn += inside.size
    expect tab.attribute(css("#bar-{from}"), "aria-label")
      == "{time_text(from)}: {breakdown(Tally(inside))}"
  }

  expect drawn == messages.count(it => it.update.created_at < 1440)
}

test "a bar's parts and an outage's band are drawn to scale" {
  tab = paused_tab()
  tab.click("Break Glo")
  tab.click("Blackout")
  plot = tab.bounding_box(css(".plot"))
  band = tab.bounding_box(css(".band"))
  expect ((band.x - plot.x) / plot.width * 15.0 - 4.0).abs() < 0.05
  expect (band.width / plot.width * 15.0 - 3.0).abs() < 0.05

  top = tab.texts(css(".scale span"))[0].to_float() else panic("the scale should be a number")
  inside =
    opening_week().console().outbox.messages.filter(it => 2070 <= it.update.created_at < 2100)
  for outcome in Outcome.all {
    height = tab.bounding_box(css("#bar-2070 .tone-{outcome.name}")).height
    expect (height / plot.height * top).round() == F64(inside.count(it => it.outcome() == outcome))
  }
}

test "the chart follows today until an earlier day is picked" {
  tab = paused_tab()
  selected = css("[role=tab][aria-selected=true]")
  tab.click("+1 day")
  expect tab.has_text(selected, "Wed")
  tab.click(css("[role=tab]:first-child"))
  tab.click("+1 day")
  expect tab.has_text(selected, "Mon")
}

test "outages that overlap have their labels on different lines" {
  outages =
    [0, 50, 100].map(from => Outage { carriers: [:glo], fault: :blackout, from, until: from + 100 })
  expect label_lines(outages) == [0, 1, 0]
}
