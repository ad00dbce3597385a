// Runs the week so far again, to see what other rules or another budget would have done.
import ../city/city { City }
import ../city/outage { Outage }
import ../console/texting { TextingRules }
import ../rules/clock { Minute }
import ./week { Week }

// All that a rehearsal takes from the real week. It's small enough to hand to a worker.
pub type Recording { city: Frozen<City>, outages: List<Outage>, now: Minute }

pub fn Recording.new(week: Week) -> Recording {
  begun = week.outages.filter(outage => outage.from < week.now)
  Recording { city: week.city, outages: begun.map(outage => outage.as_it_ran()), now: week.now }
}

pub fn Recording.rehearse(self, rules: TextingRules, daily_limit: Size) -> Week {
  var week = Week.for_rehearsal(@city, @outages, daily_limit, rules)
  week.run_until(@now)
  week
}
