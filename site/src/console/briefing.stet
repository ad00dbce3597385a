// Gathers the facts for one minute's decisions, from only what the console has sent and heard.
import ../rules/budget { Budget }
import ../rules/clock { Minute, day_of }
import ../rules/outbox { Outbox }
import ../rules/update { Stage, Update }
import ./demand { Demand }
import ./strategy { Facts }
import ./texting { TextingRules }
import ./unanswered { UnansweredTexts }
import ./unreachable { UnreachablePhones }
import ./watch { Watch }

pub type Briefing {
  now: Minute,
  rules: TextingRules,
  reserves: List<Int>,
  unreachable: UnreachablePhones,
}

pub fn Briefing.new(outbox: Outbox, demand: Demand, rules: TextingRules, now: Minute) -> Briefing {
  Briefing {
    now,
    rules,
    reserves: Stage.all.map(stage => demand.reserve_above(stage, rules, now)),
    unreachable: UnreachablePhones(outbox, now),
  }
}

// The budget and the unanswered texts aren't kept in the briefing, since each text changes them
// within the minute.
pub fn Briefing.facts_for(
  self,
  update: Update,
  watch: Watch,
  budget: Budget,
  unanswered: UnansweredTexts,
) -> Facts {
  claim result.rule == @rules.of(update.stage)

  carrier = watch.carriers[update.phone]
  Facts {
    is_online: watch.is_online(update.phone, @now),
    is_network_quiet: watch.is_quiet(carrier, @now),
    is_phone_unreachable: @unreachable.has(update.phone, watch),
    next_trial: unanswered.next_trial(carrier, @now),
    forecast: watch.forecast(update, @now),
    texts_left: budget.days[day_of(@now)].texts_left(),
    reserve: @reserves[Int(update.stage)],
    rule: @rules.of(update.stage),
  }
}
