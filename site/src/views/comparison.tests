import test_tabs { css }
import ../simulation/helpers as simulation_helpers { opening_week }
import ./helpers { paused_tab, percent_useful, urgent_ones, use_rules }

with test_tabs

test "each strategy's figures match a recount of its own run" {
  tab = paused_tab()
  week = opening_week()
  for run in week.runs {
    messages = run.outbox.messages
    expect tab.texts(css("#strategy-{run.strategy.name} dd")) == [
      "{percent_useful(messages, week)}%",
      "{percent_useful(urgent_ones(messages), week)}%",
      "₦{(6 * run.outbox.sends.count(send => send.channel == :text)).with_commas()}",
    ]
  }
}

test "a new budget applies to every strategy" {
  tab = paused_tab()
  bills = css("#comparison dl div:last-child dd")
  before = tab.texts(bills)
  tab.type("Daily text budget", "0")
  tab.click("+1 day")
  expect before.size == 4 and tab.texts(bills) == before
}

test "a strategy's bar is divided as its outcomes are, and says so" {
  tab = paused_tab()
  outcomes = opening_week().runs[3].outbox.messages.map(it => it.outcome())
  for outcome in Set.of(outcomes) {
    count = outcomes.count(it => it == outcome)
    part = css("#strategy-push_only .tone-{outcome.name}")
    bar = css("#strategy-push_only .outcome-bar")
    share = tab.bounding_box(part).width / tab.bounding_box(bar).width
    expect (share * F64(outcomes.size)).round() == F64(count)
    label = tab.attribute(bar, "aria-label") else ""
    expect label.split_text(", ").any(it => it == "{count} {outcome.label.lower_ascii()}")
  }
}

test "the console's line says which stages have been changed, and no other line does" {
  tab = paused_tab()
  lines = css("#comparison li .hint")
  before = tab.texts(lines)
  expect before[0] == "Texts phones that are unlikely to wake, urgent news first"
  usual = "If unlikely to wake"
  use_rules(tab, ["Never", usual, usual, "Always", "Never"])
  changes = "Always for “Rider arriving”; Never for “Order accepted”, “Delivered”"
  expect tab.texts(lines) == ["{before[0]}. Your rules: {changes}."] + before[1..]
  use_rules(tab, [usual; 5])
  expect tab.texts(lines) == before
}
