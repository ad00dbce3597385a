import ../city/city { Carrier }
import ../console/helpers as console_helpers { rules_of }
import ../console/texting { TextingRule }
import ./helpers { lagos, opening_week }
import ./meddling { Meddling, meddle }

// In time, urgent in time, spent, wasted and unannounced.
fn figures(week: Week) -> List<Int> {
  card = Scorecard(week.console().outbox)
  percents = [card.all, card.urgent].filter_map(tally => tally.percent_useful())
  percents + [card.spent, card.wasted, card.unannounced]
}

fn expect_the_same_again(week: Week) {
  again = Recording(week).rehearse(week.rules, week.daily_limit)
  expect again.now == week.now and again.watch == week.watch
  expect again.console().outbox.sends == week.console().outbox.sends
  expect again.console().outbox.messages == week.console().outbox.messages
}

test "a rehearsal has its own budget and rules from Monday on" {
  recording = Recording(opening_week())
  expect figures(recording.rehearse(TextingRules(), 600)) == [58, 78, 726, 108, 10]
  expect figures(recording.rehearse(TextingRules(), 900)) == [64, 85, 1098, 216, 7]

  riders_only = rules_of([:never_text, :never_text, :never_text, :always, :never_text])
  for limit in [600, 900, 1800] {
    expect figures(recording.rehearse(riders_only, limit)) == [56, 71, 486, 84, 11]
  }
}

test "a rehearsal leaves out the texts by hand, and the week counts those that were sent" {
  var week = opening_week()
  id = week.console().outbox.waiting_for(22)[0]
  for _ in 0..2 { week.text_by_hand(id) }
  expect week.texts_by_hand == 1 and figures(week)[2] == 732
  expect figures(Recording(week).rehearse(week.rules, 600)) == [58, 78, 726, 108, 10]
}

test "a blackout is rehearsed to the minute, whenever it's ended" {
  var week = opening_week()
  week.start_outage(Carrier.all, :blackout, 180)
  expect_the_same_again(week)
  week.run_until(week.now + each(0, 1, 60, 179, 180, 181))
  week.end_outage(0)
  expect_the_same_again(week)
  week.run_until(week.now + 200)
  expect_the_same_again(week)
}

test "outages are rehearsed up to the week's last minute" {
  set_time_limit(120s)
  var week = opening_week()
  week.run_until(7 * 1440 - 600)
  week.start_outage([:glo], :data_down, 720)
  week.run_until(7 * 1440)
  week.end_outage(0)
  week.start_outage([:mtn], :blackout, 60)
  expect_the_same_again(week)
}

// Outages are all that a rehearsal repeats of what the lead did.
type Step = Meddling where it is :outage(_, _, _) | :end_outage(_)
type Pause = Int where 0 <= it <= 70

test "with the real rules and budget, a rehearsal is the real week, whatever its outages" (
  steps: [(Step, Pause); 6],
  chosen: [TextingRule; 5],
  texts: u8,
) {
  set_time_limit(120s)
  city = City { ..lagos, updates: lagos.updates.filter(it => it.phone % 3 == 0) }
  var week = Week(city, 6 * Int(texts), rules_of(chosen))
  week.run_until(540)
  for (step, pause) in steps {
    meddle(edit week, step)
    week.run_until(week.now + pause)
  }

  expect_the_same_again(week)
}

test limits_to_rehearse {
  600  => [300, 600, 900, 1200, 1500, 1800]
  1800 => [300, 600, 900, 1200, 1500, 1800]
  420  => [300, 420, 600, 900, 1200, 1500, 1800]
  0    => [0, 300, 600, 900, 1200, 1500, 1800]
}
