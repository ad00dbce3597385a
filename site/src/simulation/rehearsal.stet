// Runs the week so far again, to see what other rules or another budget would have done.
import ../city/city { City }
import ../city/outage { Outage }
import ../console/texting { TextingRules }
import ../rules/clock { Minute }
import ./scorecard { Scorecard }
import ./week { Week }

const usual_limits: List<Size> = [300, 600, 900, 1200, 1500, 1800]

pub data Rehearsal { daily_limit: Size, card: Scorecard }

// All that a rehearsal takes from the real week. It's small enough to hand to a worker.
pub type Recording { city: Frozen<City>, outages: List<Outage>, now: Minute }

pub fn Recording.new(week: Week) -> Recording {
  begun = week.outages.filter(outage => outage.from < week.now)
  Recording { city: week.city, outages: begun.map(outage => outage.as_it_ran()), now: week.now }
}

pub fn Recording.rehearse(self, rules: TextingRules, daily_limit: Size) -> Week {
  var week = Week.for_rehearsal(@city, @outages, daily_limit, rules)
  week.run_until(@now)
  week
}

pub fn Rehearsal.new(recording: Recording, rules: TextingRules, daily_limit: Size) -> Rehearsal {
  Rehearsal {
    daily_limit,
    card: Scorecard(recording.rehearse(rules, daily_limit).console().outbox),
  }
}

pub fn limits_to_rehearse(current: Size) -> List<Size> {
  usual_limits.filter(it => it < current) + [current] + usual_limits.filter(it => it > current)
}
