// The share of urgent news that the lead wants in time, and the least budget that gets there.
import ./rehearsal { Rehearsal }

pub type Target = Int where 1 <= it <= 100

pub fn read_target(typed: Str) -> Target? {
  trimmed = typed.trim()
  digits = trimmed.strip_suffix("%") else trimmed
  Target.of(try digits.trim().parse_digits(10))
}

// More money doesn't always do better, so each rehearsal is judged by itself.
pub fn lowest_limit_reaching(target: Target, rehearsals: [Rehearsal]) -> Size? {
  claim (result is none) == not (any it in rehearsals { reaches(it, target) })
  claim if result is some(limit) {
    (any it in rehearsals { it.daily_limit == limit and reaches(it, target) })
      and every it in rehearsals { it.daily_limit >= limit or not reaches(it, target) }
  }

  rehearsals
    .filter(it => it.card.urgent.percent_useful() is some(percent) and percent >= target)
    .min_by(it => it.daily_limit)?.daily_limit
}

spec fn reaches(rehearsal: Rehearsal, target: Target) -> Bool {
  urgent = rehearsal.card.urgent
  urgent.settled() > 0 and 100 * urgent.useful() >= target * urgent.settled()
}

test read_target {
  "1"                    => 1
  "100"                  => 100
  " 85 "                 => 85
  "85%"                  => 85
  "0"                    => none
  "101"                  => none
  "-5"                   => none
  "85.5"                 => none
  "abc"                  => none
  "%"                    => none
  ""                     => none
  "99999999999999999999" => none
}
