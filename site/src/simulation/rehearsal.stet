// Runs the week so far again, to see what other rules or another budget would have done.
import ../city/city { City }
import ../city/outage { Outage }
import ../console/texting { TextingRules }
import ../rules/clock { Minute }
import ./scorecard { Scorecard }
import ./week { Week }

const usual_limits: List<Size> = [300, 600, 900, 1200, 1500, 1800]

pub data Rehearsal { daily_limit: Size, card: Scorecard }

// All that a rehearsal takes from the real week. It's small enough to hand to a worker.
pub type Recording { city: Frozen<City>, outages: List<Outage>, now: Minute }
  claim @city.is_playable()

pub fn Recording.new(week: Week) -> Recording {
  claim result.now == week.now and identical(result.city, week.city)

  begun = week.outages.filter(outage => outage.from < week.now)
  Recording { city: week.city, outages: begun.map(outage => outage.as_it_ran()), now: week.now }
}

pub fn Recording.rehearse(self, rules: TextingRules, daily_limit: Size) -> Week {
  // It runs to the clock's time and no further, with one budget and the draft's rules throughout.
  claim result.now == @now and result.rules == rules
  claim every day in result.console().outbox.budget.days { day.limit == daily_limit }
  claim every send in result.console().outbox.sends {
    send.channel == :push or rules.of(send.update.stage) != :never_text
  }

  // It has none of the lead's texts, booked or not.
  claim Week.text_by_hand never called

  var week = Week.start(@city, daily_limit, rules, outages: @outages, is_rehearsal: true)
  week.run_until(@now)
  week
}

pub fn Rehearsal.new(recording: Recording, rules: TextingRules, daily_limit: Size) -> Rehearsal {
  Rehearsal {
    daily_limit,
    card: Scorecard(recording.rehearse(rules, daily_limit).console().outbox),
  }
}

pub fn limits_to_rehearse(current: Size) -> List<Size> {
  claim every limit: Size {
    result.has(limit) == (limit == current or usual_limits.has(limit))
  }

  claim every i in 1..result.size { result[i - 1] < result[i] }

  usual_limits.filter(it => it < current) + [current] + usual_limits.filter(it => it > current)
}
