// Decides what to do with a waiting message. It only proposes, and the outbox keeps the rules.
import ../rules/clock { Minute }
import ../rules/message { Message }
import ../rules/update { Channel }
import ./habit { Forecast }
import ./texting { TextingRule }

// How many minutes to wait for a receipt before trying again.
pub const patience = 5

// The console uses the first. The others are run on the same week, to measure it against.
pub table Strategy | label: Str         | summary: Str {
  learned          | "This console"     | "Texts phones that are unlikely to wake, urgent news first"
  urgent_only      | "Text urgent news" | "Texts all urgent news for offline phones, while money lasts"
  eager            | "Text everything"  | "Texts any news for offline phones, while money lasts"
  push_only        | "Never text"       | "Waits for each phone to wake"
}

// What the console knows as it decides. There are two hold-backs: `is_phone_unreachable` is the one
// for a phone, and `next_trial` is set while a network that isn't answering waits for its trial.
// `reserve` is how many texts more urgent news will need today, and `rule` is the lead's for this
// update's stage.
pub data Facts {
  is_online: Bool,
  is_network_quiet: Bool,
  is_phone_unreachable: Bool,
  next_trial: Int?,
  forecast: Forecast,
  texts_left: Int,
  reserve: Int,
  rule: TextingRule,
}

pub table Decision  | channel: Channel? {
  push              | :push
  text              | :text
  await_receipt     | none
  await_phone       | none
  await_trial       | none
  ruled_out         | none
  save_budget       | none
  out_of_budget     | none
  phone_unreachable | none
  too_late          | none
}

pub fn Strategy.decide(self, message: Message, facts: Facts, now: Minute) -> Decision {
  // Money isn't spent where a free push is likely to do, unless the lead has asked for that. Nor is
  // it taken from more urgent news.
  claim if self == :learned and result == :text {
    facts.texts_left > facts.reserve
      and if facts.is_online {
        message.pushed_at is not none
      } else {
        facts.rule == :always or facts.is_network_quiet or facts.forecast.percent() < 50
      }
  }

  // The console never texts a stage that the lead has ruled out, and blames her rule for no other.
  claim if self == :learned and result == :text { facts.rule != :never_text }
  claim if result == :ruled_out { self == :learned and facts.rule == :never_text }

  // Always does text an offline phone, unless one of the other rules stops it.
  claim if self == :learned and facts.rule == :always and not facts.is_online {
    (result == :text)
      == (message.is_textable(now)
        and (message.pushed_at is not some(at) or at + 5 <= now)
        and facts.texts_left > facts.reserve
        and facts.texts_left != 0
        and facts.next_trial is none
        and not facts.is_phone_unreachable)
  }

  // A network that isn't answering gets no text before its trial. A phone that's online has just
  // answered for it.
  claim if self == :learned and result == :text { facts.is_online or facts.next_trial is none }

  // No strategy says that it's paying for a text that's a repeat, or would land too late.
  claim if result == :text {
    message.texted_at is none and now + 1 < message.update.expires_at()
  }

  // News that hasn't been sent yet is pushed at once to a phone that's awake.
  claim if facts.is_online and not message.was_sent() { result == :push }

  if is_recent(message.pushed_at, now) or is_recent(message.texted_at, now) {
    return :await_receipt
  }

  if not facts.is_online { return @decide_offline(message, facts, now) }
  if self == :learned and is_push_stuck(message, facts, now) { :text } else { :push }
}

// The lead's rules reach a decision only as its `rule` and its `reserve`.
pub proof fn rivals_ignore_the_rules(
  strategy: Strategy,
  message: Message,
  facts: Facts,
  rule: TextingRule,
  reserve: Int,
  now: Minute,
) {
  require strategy != :learned

  claim strategy.decide(message, Facts { ..facts, rule, reserve }, now)
    == strategy.decide(message, facts, now)
}

fn is_recent(sent_at: Minute?, now: Minute) -> Bool { sent_at is some(at) and now - at < patience }

// The phone is checking in, yet urgent news that was pushed to it has had no receipt.
fn is_push_stuck(message: Message, facts: Facts, now: Minute) -> Bool {
  message.pushed_at is not none
    and message.is_textable(now)
    and message.update.stage.is_urgent()
    and facts.rule != :never_text
    and facts.texts_left > facts.reserve
}

fn Strategy.decide_offline(self, message: Message, facts: Facts, now: Minute) -> Decision {
  if message.texted_at is not none { return :await_receipt }
  if not message.update.has_time_for_text(now) { return :too_late }
  wanted: Decision = match self {
    :learned if facts.rule == :never_text => return :ruled_out
    :learned => weigh(facts)
    :urgent_only if message.update.stage.is_urgent() => :text
    :eager => :text
    :urgent_only | :push_only => :await_phone
  }

  if wanted != :await_phone and facts.texts_left == 0 { :out_of_budget } else { wanted }
}

// Whether an offline phone will probably wake in time for a free push.
pub fn Facts.is_push_likely(self) -> Bool { @forecast.is_likely() and not @is_network_quiet }

fn weigh(facts: Facts) -> Decision {
  if facts.rule != :always and facts.is_push_likely() { return :await_phone }

  // News that the reserve rules out wouldn't get the trial, so it isn't said to be waiting for one.
  can_pay = facts.texts_left > facts.reserve
  if can_pay and facts.next_trial is not none { return :await_trial }
  if facts.is_phone_unreachable { return :phone_unreachable }
  if can_pay { :text } else { :save_budget }
}
