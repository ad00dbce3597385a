// Gathers the facts for one minute's decisions, from only what the console has sent and heard.
import ../rules/budget { Budget }
import ../rules/clock { Minute, day_of }
import ../rules/outbox { Outbox }
import ../rules/update { Stage, Update }
import ./demand { Demand }
import ./silence { Silences }
import ./strategy { Facts, patience }
import ./texting { TextingRules }
import ./watch { Watch }

// A text that got no receipt holds back others to the same phone for this many minutes.
const hold_back = 30
const longest_lifetime = Stage.all.map(stage => stage.lifetime).max() else 0

data LostText { phone: Size, sent_at: Minute }

pub type Briefing {
  now: Minute,
  rules: TextingRules,
  reserves: List<Int>,
  lost_texts: List<LostText>,
}

pub fn Briefing.new(outbox: Outbox, demand: Demand, rules: TextingRules, now: Minute) -> Briefing {
  Briefing {
    now,
    rules,
    reserves: Stage.all.map(stage => demand.reserve_above(stage, rules, now)),
    lost_texts: lost_texts(outbox, now),
  }
}

fn lost_texts(outbox: Outbox, now: Minute) -> List<LostText> {
  var lost = List<LostText>()
  for message in reverse outbox.messages {
    if message.update.created_at < now - longest_lifetime - hold_back { break }
    sent_at = message.texted_at else continue
    if patience <= now - sent_at < hold_back and message.status is not :confirmed(_, _) {
      lost.push(LostText { phone: message.update.phone, sent_at })
    }
  }

  lost
}

// The budget and the silences aren't kept in the briefing, since each text changes them within the
// minute.
pub fn Briefing.facts_for(
  self,
  update: Update,
  watch: Watch,
  budget: Budget,
  silences: Silences,
) -> Facts {
  claim result.rule == @rules.of(update.stage)

  carrier = watch.carriers[update.phone]
  is_phone_lost = @lost_texts.any(
    text => text.phone == update.phone and not watch.online[text.phone].overlaps(text.sent_at, @now)
  )
  Facts {
    is_online: watch.is_online(update.phone, @now),
    is_network_quiet: watch.is_quiet(carrier, @now),
    seems_dead: is_phone_lost,
    held_until: silences.held_until(carrier, @now),
    forecast: watch.forecast(update, @now),
    texts_left: budget.days[day_of(@now)].texts_left(),
    reserve: @reserves[Int(update.stage)],
    rule: @rules.of(update.stage),
  }
}
