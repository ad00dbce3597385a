// One strategy's attempt at the week, with its own outbox and its own copy of the phones.
import ../city/city { City }
import ../city/network { Network }
import ../city/outage { Link }
import ../console/briefing { Briefing }
import ../console/demand { Demand }
import ../console/strategy { Strategy }
import ../console/watch { Watch }
import ../rules/clock { Minute }
import ../rules/outbox { Outbox }
import ../rules/update { Channel, Update }

pub data Run { key strategy: Strategy, outbox: Outbox, network: Network }

pub fn Run.new(strategy: Strategy, city: City, daily_limit: Size) -> Run {
  Run {
    strategy,
    outbox: Outbox(daily_limit),
    network: Network(city.customers.size, city.seed, city.loss_rate),
  }
}

// Brings the outbox up to this minute, before anything is decided.
pub fn Run.catch_up(edit self, fresh: [Update], links: [Link], now: Minute) {
  for receipt in @network.advance(links, now) { @outbox.confirm(receipt, now) }
  @outbox.expire(now)
  for update in fresh { @outbox.add(update) }
}

pub fn Run.dispatch(edit self, watch: Watch, demand: Demand, links: [Link], now: Minute) {
  briefing = Briefing(@outbox, demand, now)
  for id in @outbox.first_waiting..@outbox.messages.size {
    message = @outbox.messages[id]
    if not message.is_waiting() { continue }
    decision = @strategy.decide(message, briefing.facts_for(message.update, watch), now)
    if decision.channel is some(channel) { @send(id, channel, links, now) }
  }
}

pub fn Run.send(edit self, id: Size, channel: Channel, links: [Link], now: Minute) {
  send = @outbox.send(id, channel, now) else return
  @network.carry(send, links[send.update.phone])
}
