// Estimates how many texts to keep back, so that the morning's small news doesn't leave the
// evening's riders waiting at the gate.
import ../city/city { last_order_time, opening_time }
import ../rules/clock { Minute, day_length }
import ../rules/update { Stage }
import ./texting { TextingRules }

const usual_orders_a_day = 96

// About this share of the phones is offline at any time of the day.
const percent_needing_text = 75

// How many updates of each stage today has brought.
pub type Demand { seen: List<Int> }

pub fn Demand.new() -> Demand { Demand { seen: List.filled(Stage.all.size, 0) } }

pub fn Demand.note(edit self, stage: Stage) { @seen[Int(stage)] += 1 }

// How many texts today's coming updates will need, counting those worth more than `stage` that
// may be texted.
pub fn Demand.reserve_above(self, stage: Stage, rules: TextingRules, now: Minute) -> Int {
  // Nothing is kept if no more urgent news may be texted.
  claim if every other: Stage { other.worth <= stage.worth or rules.of(other) == :never_text } {
    result == 0
  }

  open_minutes = last_order_time - opening_time
  minutes_left = (last_order_time - now % day_length).clamp(0, open_minutes)
  orders = @seen[Int(Stage.accepted)] + usual_orders_a_day * minutes_left / open_minutes
  to_come = Stage.all.sum(other => {
    is_kept_for = other.worth > stage.worth and rules.of(other) != :never_text
    if is_kept_for { orders - @seen[Int(other)] } else { 0 }
  })

  to_come * percent_needing_text / 100
}

test "the reserve shrinks as the day's urgent updates go by" {
  var demand = Demand()
  rules = TextingRules()
  expect Stage.all.map(stage => demand.reserve_above(stage, rules, 0)) == [144, 144, 72, 0, 144]
  for _ in 0..30 { demand.note(:accepted) }
  for _ in 0..10 { demand.note(:arriving) }
  expect demand.reserve_above(:on_the_way, rules, 12 * 60) == 51
  expect demand.reserve_above(:on_the_way, rules, 18 * 60) == 15
}
