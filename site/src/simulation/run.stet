// One strategy's attempt at the week, with its own outbox and its own copy of the phones.
import ../city/city { City }
import ../city/network { Network, is_displayed, only_gained }
import ../city/outage { Link }
import ../console/briefing { Briefing }
import ../console/demand { Demand }
import ../console/silence { Silences }
import ../console/strategy { Strategy }
import ../console/watch { Watch }
import ../rules/clock { Minute, day_of }
import ../rules/message { Message }
import ../rules/outbox { Outbox }
import ../rules/update { Channel, Update, are_in_order }

pub type Run {
  pub readonly key strategy: Strategy,
  pub readonly outbox: Outbox,
  pub readonly network: Network,
  pub readonly silences: Silences,
}
  // The network has carried just what the outbox sent.
  claim @network.carried == @outbox.sends and @network.clock == @outbox.clock
  // Whatever is confirmed is on its own customer's screen, so a spare phone's receipt won't do.
  claim every message in @outbox.messages {
    if message.status is :confirmed(receipt, _) { is_displayed(receipt.shown, @network.handsets) }
  }
  // Nothing that has expired is still shown as waiting.
  claim every message in @outbox.messages {
    if message.status == :waiting { @outbox.clock < message.update.expires_at() }
  }
  // What has happened stands, and only setting the budget moves a limit.
  claim every method { follows(old self, self) }
  claim every method except [set_daily_limit] { has_same_limits(old self, self) }

// No send is struck from the record, no confirmation undone, and nothing wiped from a screen.
pub spec fn follows(was: Run, run: Run) -> Bool {
  run.strategy == was.strategy
    and every i, send in was.outbox.sends { run.outbox.sends.get(i) == send }
    and stay_confirmed(was.outbox.messages, run.outbox.messages)
    and only_gained(was.network.handsets, run.network.handsets)
}

spec fn stay_confirmed(before: [Message], after: [Message]) -> Bool {
  every id, message in before {
    if message.status is :confirmed(_, _) { after.get(id) == message }
  }
}

spec fn is_confirmed(update: Update, messages: [Message]) -> Bool {
  any message in messages {
    message.update == update and message.status is :confirmed(_, _)
  }
}

pub spec fn has_same_limits(was: Run, run: Run) -> Bool {
  every day, allowance in was.outbox.budget.days {
    run.outbox.budget.days[day].limit == allowance.limit
  }
}

pub fn Run.new(strategy: Strategy, city: City, daily_limit: Size) -> Run {
  Run {
    strategy,
    outbox: Outbox(daily_limit),
    network: Network(city.customers.size, city.seed, city.loss_rate),
    silences: Silences(city.customers.map(customer => customer.carrier)),
  }
}

// Brings the outbox up to this minute, before anything is decided.
pub fn Run.catch_up(edit self, fresh: [Update], watch: Watch, links: [Link], now: Minute) {
  proved require now > @outbox.clock and every update in fresh { update.created_at == now }
  proved require are_in_order(@outbox.updates() + fresh)
  claim @outbox.clock == now and @outbox.updates() == (old @outbox).updates() + fresh

  // No receipt that comes back is ignored.
  claim every Network.advance returned receipts {
    every receipt in receipts { is_confirmed(receipt.shown.update, @outbox.messages) }
  }

  @silences.hear_check_ins(watch, now)
  receipts = @network.advance(links, now)
  for i, receipt in receipts {
    // These invariants spare the prover a long search.
    invariant stay_confirmed(old @outbox.messages, @outbox.messages)
    invariant every heard in receipts[..i] { is_confirmed(heard.shown.update, @outbox.messages) }

    if @outbox.confirm(receipt, now) { @silences.hear_from(receipt.shown.update.phone, now) }
  }

  @outbox.expire(now)
  for update in fresh {
    invariant @outbox.clock == now and @outbox.sends == old @outbox.sends

    @outbox.add(update)
  }
}

pub fn Run.dispatch(edit self, watch: Watch, demand: Demand, links: [Link], now: Minute) {
  proved require now == @outbox.clock
  claim @outbox.clock == now and @outbox.updates() == (old @outbox).updates()

  // Whenever the console pays for a text, what's really left still covers more urgent news.
  claim before Outbox.send(outbox, id, channel, _) {
    if old @strategy == :learned and channel == :text {
      outbox.budget.days[day_of(now)].texts_left()
        > demand.reserve_above(outbox.messages[id].update.stage, now)
    }
  }

  // Whatever it decides to send is put to the outbox.
  claim after Strategy.decide(_, message, _, _) returned decision {
    if decision.channel is some(channel) {
      any Outbox.send(outbox, id, asked, _) returned _ {
        asked == channel and outbox.messages.get(id)?.update == message.update
      }
    }
  }

  briefing = Briefing(@outbox, demand, now)
  for id in @outbox.waiting_by_worth() {
    message = @outbox.messages[id]
    facts = briefing.facts_for(message.update, watch, @outbox.budget, @silences)
    decision = @strategy.decide(message, facts, now)
    if decision.channel is some(channel) { @send(id, channel, links, now) }
  }
}

pub fn Run.send(edit self, id: Size, channel: Channel, links: [Link], now: Minute) {
  proved require now == @outbox.clock
  claim @outbox.clock == now and @outbox.updates() == (old @outbox).updates()

  send = @outbox.send(id, channel, now) else return
  @network.carry(send, links[send.update.phone])
  if channel == :text { @silences.note_text(send.update.phone, now) }
}

pub fn Run.set_daily_limit(edit self, limit: Size, now: Minute) {
  proved require now == @outbox.clock

  @outbox.set_daily_limit(limit, now)
}
