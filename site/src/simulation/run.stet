// One strategy's attempt at the week, with its own outbox and its own copy of the phones.
import ../city/city { Carrier, City }
import ../city/network { Network, is_displayed, only_gained }
import ../city/outage { Link }
import ../console/briefing { Briefing }
import ../console/demand { Demand }
import ../console/strategy { Strategy }
import ../console/texting { TextingRules }
import ../console/unanswered { NetworkRecord, UnansweredTexts }
import ../console/watch { Watch }
import ../rules/clock { Minute, day_of }
import ../rules/handset { Handset, Receipt }
import ../rules/message { Message }
import ../rules/outbox { Outbox, Send, follows_a_send }
import ../rules/update { Channel, Update, are_in_order }

pub type Run {
  pub readonly key strategy: Strategy,
  pub readonly outbox: Outbox,
  pub readonly network: Network,
  pub readonly unanswered: UnansweredTexts,
}
  // The network has carried just what the outbox sent.
  claim @network.carried == @outbox.sends and @network.clock == @outbox.clock
  // Whatever is confirmed is on its own customer's screen, so a spare phone's receipt won't do.
  claim are_displayed(@outbox.messages, @network.handsets)
  // Nothing that has expired is still shown as waiting.
  claim every message in @outbox.messages {
    if message.status == :waiting { @outbox.clock < message.update.expires_at() }
  }
  // Every text counts against its network, whoever sent it, until that's next heard from.
  claim every carrier: Carrier {
    record = @unanswered.of(carrier)
    record.heard_at <= @outbox.clock
      and record.texts == @outbox.sends.count(
        it => is_text_to(it, carrier, @unanswered.carriers) and it.at > record.heard_at
      )
      and every send in @outbox.sends {
        if is_text_to(send, carrier, @unanswered.carriers) { send.at <= record.last_text_at }
      }
  }
  // Only a receipt or a check-in counts as hearing from a network.
  claim every method except [catch_up, hear_check_ins] {
    every carrier: Carrier {
      @unanswered.of(carrier).heard_at == (old @unanswered).of(carrier).heard_at
    }
  }
  // What has happened stands, and only setting the budget moves a limit.
  claim every method { follows(old self, self) }
  claim every method except [set_daily_limit] { has_same_limits(old self, self) }

// No send is struck from the record, no confirmation undone, and nothing wiped from a screen.
pub spec fn follows(was: Run, run: Run) -> Bool {
  run.strategy == was.strategy
    and run.unanswered.carriers == was.unanswered.carriers
    and every i, send in was.outbox.sends { run.outbox.sends.get(i) == send }
    and stay_confirmed(was.outbox.messages, run.outbox.messages)
    and only_gained(was.network.handsets, run.network.handsets)
}

// None of the sends that have been added is a text for a stage that's set to Never.
pub spec fn obeys(before: [Send], after: [Send], rules: TextingRules) -> Bool {
  every i in before.size..after.size {
    after[i].channel == :push or rules.of(after[i].update.stage) != :never_text
  }
}

spec fn are_displayed(messages: [Message], handsets: [Handset]) -> Bool {
  every message in messages {
    if message.status is :confirmed(receipt, _) { is_displayed(receipt.shown, handsets) }
  }
}

spec fn stay_confirmed(before: [Message], after: [Message]) -> Bool {
  every id, message in before {
    if message.status is :confirmed(_, _) { after.get(id) == message }
  }
}

spec fn is_confirmed(update: Update, messages: [Message]) -> Bool {
  any message in messages {
    message.update == update and message.status is :confirmed(_, _)
  }
}

spec fn is_text_to(send: Send, carrier: Carrier, carriers: [Carrier]) -> Bool {
  send.channel == :text and carriers.get(send.update.phone) == carrier
}

spec fn has_checked_in(carrier: Carrier, carriers: [Carrier], watch: Watch, now: Minute) -> Bool {
  any phone in 0..carriers.size {
    carriers[phone] == carrier and watch.online.get(phone) is some(spells) and spells.has(now)
  }
}

spec fn has_receipt(
  carrier: Carrier,
  carriers: [Carrier],
  messages: [Message],
  now: Minute,
) -> Bool {
  any message in messages {
    carriers.get(message.update.phone) == carrier
      and message.status is :confirmed(_, heard_at)
      and heard_at == now
  }
}

pub spec fn has_same_limits(was: Run, run: Run) -> Bool {
  every day, allowance in was.outbox.budget.days {
    run.outbox.budget.days[day].limit == allowance.limit
  }
}

pub fn Run.new(strategy: Strategy, city: City, daily_limit: Size) -> Run {
  Run {
    strategy,
    outbox: Outbox(daily_limit),
    network: Network(city.customers.size, city.seed, city.loss_rate),
    unanswered: UnansweredTexts(city.customers.map(customer => customer.carrier)),
  }
}

// Brings the outbox up to this minute, before anything is decided.
pub fn Run.catch_up(edit self, fresh: [Update], links: [Link], now: Minute) {
  proved require now > @outbox.clock and every update in fresh { update.created_at == now }
  proved require are_in_order(@outbox.updates() + fresh)
  claim @outbox.clock == now and @outbox.updates() == (old @outbox).updates() + fresh

  // No receipt that comes back is ignored.
  claim every Network.advance returned receipts {
    every receipt in receipts { is_confirmed(receipt.shown.update, @outbox.messages) }
  }

  // A network is heard from if a receipt has just confirmed a message for one of its phones.
  claim every carrier: Carrier {
    @unanswered.of(carrier).heard_at
      == if has_receipt(carrier, @unanswered.carriers, @outbox.messages, now) {
        now
      } else {
        (old @unanswered).of(carrier).heard_at
      }
  }

  receipts = @network.advance(links, now)
  prove are_displayed(@outbox.messages, @network.handsets)
  take_receipts(receipts, edit @outbox, edit @unanswered, now)
  prove are_displayed(@outbox.messages, @network.handsets)
  @outbox.expire(now)
  for update in fresh {
    invariant @outbox.clock == now and @outbox.sends == old @outbox.sends
    invariant are_displayed(@outbox.messages, @network.handsets)

    @outbox.add(update)
  }
}

// A slow receipt counts as hearing from its network in the minute that it comes back.
fn take_receipts(
  receipts: [Receipt],
  edit outbox: Outbox,
  edit unanswered: UnansweredTexts,
  now: Minute,
) {
  proved require now > outbox.clock
  claim outbox.clock <= now
    and outbox.sends == old outbox.sends
    and outbox.budget == old outbox.budget
  claim outbox.updates() == (old outbox).updates()
    and unanswered.carriers == old unanswered.carriers
  claim stay_confirmed(old outbox.messages, outbox.messages)
  claim only_confirms(old outbox.messages, outbox.messages, receipts)
  claim every receipt in receipts {
    if follows_a_send(receipt.shown, outbox.sends) and receipt.shown.shown_at < now {
      is_confirmed(receipt.shown.update, outbox.messages)
    }
  }

  claim every carrier: Carrier {
    was = (old unanswered).of(carrier)
    unanswered.of(carrier)
      == if has_receipt(carrier, unanswered.carriers, outbox.messages, now) {
        NetworkRecord { ..was, heard_at: now, texts: 0 }
      } else {
        was
      }
  }

  for receipt in receipts {
    if outbox.confirm(receipt, now) { unanswered.hear_from(receipt.shown.update.phone, now) }
  }
}

spec fn only_confirms(before: [Message], after: [Message], receipts: [Receipt]) -> Bool {
  after.size == before.size and every id, was in before {
    after[id] == was or after[id].status is :confirmed(receipt, _) and receipts.has(receipt)
  }
}

pub fn Run.hear_check_ins(edit self, watch: Watch, now: Minute) {
  proved require now == @outbox.clock
  claim identical(@outbox, old @outbox)
  claim every carrier: Carrier {
    @unanswered.of(carrier).heard_at
      == if has_checked_in(carrier, @unanswered.carriers, watch, now) {
        now
      } else {
        (old @unanswered).of(carrier).heard_at
      }
  }

  for phone in 0..@unanswered.carriers.size {
    if watch.is_online(phone, now) { @unanswered.hear_from(phone, now) }
  }
}

pub fn Run.dispatch(
  edit self,
  watch: Watch,
  demand: Demand,
  rules: TextingRules,
  links: [Link],
  now: Minute,
) {
  proved require now == @outbox.clock and watch.carriers == @unanswered.carriers
  proved require every carrier: Carrier {
    if has_checked_in(carrier, @unanswered.carriers, watch, now) {
      @unanswered.of(carrier).heard_at == now
    }
  }

  claim @outbox.clock == now and @outbox.updates() == (old @outbox).updates()

  // The console itself never texts a stage that's set to Never.
  claim if old @strategy == :learned { obeys(old @outbox.sends, @outbox.sends, rules) }

  // Whenever the console pays for a text, what's really left still covers more urgent news.
  claim before Outbox.send(outbox, id, channel, _) {
    if old @strategy == :learned and channel == :text {
      outbox.budget.days[day_of(now)].texts_left()
        > demand.reserve_above(outbox.messages[id].update.stage, rules, now)
    }
  }

  // Once three texts have gone unanswered on a network, the console pays for another there only
  // when it has had none for an hour.
  claim before Outbox.send(outbox, id, channel, _) {
    if old @strategy == :learned and channel == :text {
      carrier = watch.carriers[outbox.messages[id].update.phone]
      heard_at = (old @unanswered).of(carrier).heard_at
      outbox.sends.count(it => is_text_to(it, carrier, watch.carriers) and it.at > heard_at) < 3
        or every send in outbox.sends {
          if is_text_to(send, carrier, watch.carriers) { send.at + 60 <= now }
        }
    }
  }

  // Every waiting update is decided on, by this run's strategy.
  claim every message in old @outbox.messages {
    if message.status == :waiting { was_decided(message.update, old @strategy, now) }
  }

  // Whatever it decides to send is put to the outbox.
  claim after Strategy.decide(_, message, _, _) returned decision {
    if decision.channel is some(channel) {
      any Outbox.send(outbox, id, asked, _) returned _ {
        asked == channel and outbox.messages.get(id)?.update == message.update
      }
    }
  }

  briefing = Briefing(@outbox, demand, rules, now)
  waiting = @outbox.waiting_by_worth()
  for i, id in waiting {
    // Each update so far has been decided on.
    invariant every done in waiting[..i] {
      was_decided((old @outbox).messages[done].update, old @strategy, now)
    }

    // No text so far has broken the lead's rules.
    invariant if old @strategy == :learned { obeys(old @outbox.sends, @outbox.sends, rules) }

    message = @outbox.messages[id]
    facts = briefing.facts_for(message.update, watch, @outbox.budget, @unanswered)
    decision = @strategy.decide(message, facts, now)

    // The hourly trial rests on these two steps, and needs a far longer search without them.
    spec record = @unanswered.of(watch.carriers[message.update.phone])

    // A phone that's online has just answered for its network.
    prove if facts.is_online { record.texts == 0 }

    // A network that isn't held back is answering, or is due its trial.
    prove if facts.next_trial is none { record.texts < 3 or record.last_text_at + 60 <= now }
    if decision.channel is some(channel) { @send(id, channel, links, now) }
  }
}

spec fn was_decided(update: Update, strategy: Strategy, now: Minute) -> Bool {
  any Strategy.decide(decider, message, _, at) returned _ {
    decider == strategy and message.update == update and at == now
  }
}

pub fn Run.send(edit self, id: Size, channel: Channel, links: [Link], now: Minute) {
  proved require now == @outbox.clock
  claim @outbox.clock == now and @outbox.updates() == (old @outbox).updates()
  claim every send in @outbox.sends[(old @outbox).sends.size..] {
    send.channel == channel and send.update == (old @outbox).messages[id].update
  }

  send = @outbox.send(id, channel, now) else return
  @network.carry(send, links[send.update.phone])
  if channel == :text { @unanswered.note_text(send.update.phone, now) }
}

pub fn Run.set_daily_limit(edit self, limit: Size, now: Minute) {
  proved require now == @outbox.clock

  @outbox.set_daily_limit(limit, now)
}
