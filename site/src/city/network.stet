// Carries messages out to the phones and receipts back, and loses or delays some of each.
import random
import ../rules/clock { Minute }
import ../rules/handset { Handset, Notification, Receipt }
import ../rules/outbox { Send, follows_a_send, texts_land_fresh }
import ../rules/update { Channel, Update, transit_minutes }
import ./outage { Link }

type Cargo = message(Send) | receipt(Receipt)

data Packet { cargo: Cargo, phone: Size, channel: Channel, due_at: Int }

// A message that reached its phone too late, and that the phone kept off its screen.
pub data Drop { update: Update, channel: Channel, at: Minute }

// `carried` is every send that the network has been given, and `clock` is when it last advanced.
pub type Network {
  pub readonly handsets: List<Handset>,
  pub readonly drops: List<Drop> = [],
  pub readonly carried: ProofOnly<List<Send>> = proof_only([]),
  pub readonly clock: ProofOnly<Minute> = proof_only(0),
  packets: List<Packet> = [],
  rng: random.Rng,
  loss_rate: F64,
}
  // A phone shows only what was sent to it.
  claim every phone, handset in @handsets {
    every shown in handset.screen {
      shown.update.phone == phone and follows_a_send(shown, @carried) and shown.shown_at <= @clock
    }
  }
  // Nothing is ever wiped from a screen, so a phone can't forget that it has shown newer news.
  claim every method { only_gained(old @handsets, @handsets) }
  // A phone's own inbox can't hide a text, and none is ever dropped as stale. One that repeats a
  // push isn't a drop, and is kept off the screen all the same.
  claim every drop in @drops { drop.channel == :push }
  // The odds of a loss are the same all week.
  claim every method { identical(@loss_rate, old @loss_rate) }
  // Nothing leaves the network in the call that launched it, and only `advance` takes anything off.
  claim every method except [launch] {
    every Network.launch(then, _, _, _, _, _) returned _ {
      every packet in then.packets { @packets.has(packet) }
    }
  }
  claim every method except [advance] {
    every packet in old @packets { @packets.has(packet) }
  }
  // What's on its way is a real send, or the receipt for something on a screen.
  claim every packet in @packets { is_genuine(packet, @carried, @handsets) }

// The update is on the screen of the phone that it's for.
pub spec fn is_displayed(shown: Notification, handsets: [Handset]) -> Bool {
  handsets.get(shown.update.phone) is some(handset) and handset.screen.has(shown)
}

pub spec fn only_gained(before: [Handset], after: [Handset]) -> Bool {
  after.size == before.size and every phone, was in before {
    every i, shown in was.screen { after[phone].screen.get(i) == shown }
  }
}

spec fn has_link(receipt: Receipt, links: [Link]) -> Bool {
  links.get(receipt.shown.update.phone) is some(link) and (link.has_signal or link.has_data)
}

spec fn is_genuine(packet: Packet, carried: [Send], handsets: [Handset]) -> Bool {
  match packet.cargo {
    :message(send) => carried.has(send)
      and packet.channel == send.channel
      and packet.due_at > send.at
      and (send.channel == :push or packet.due_at == send.at + 1)
    :receipt(receipt) => is_displayed(receipt.shown, handsets)
      and packet.phone == receipt.shown.update.phone
      and packet.due_at > receipt.shown.shown_at
  }
}

pub fn Network.new(phones: Size, seed: Int, loss_rate: F64) -> Network {
  Network { handsets: List.filled(phones, Handset()), rng: random.new(seed), loss_rate }
}

pub fn Network.carry(edit self, send: Send, link: Link) {
  claim @carried == old @carried + [send]

  // Every send is launched, to its own phone.
  claim any Network.launch(_, cargo, phone, _, over, at) returned _ {
    cargo == :message(send) and phone == send.update.phone and over == link and at == send.at
  }

  @carried = proof_only(@carried + [send])
  @launch(:message(send), send.update.phone, send.channel, link, send.at)
}

// Lands whatever is due, and returns the receipts that reach the console. A push or a receipt waits
// for its link to come back. A text doesn't, since a phone's own inbox would show it however late.
pub fn Network.advance(edit self, links: [Link], now: Minute) -> List<Receipt> {
  proved require now >= @clock and texts_land_fresh(@carried)
  claim @clock == now and @carried == old @carried
  claim every receipt in result {
    is_displayed(receipt.shown, @handsets) and receipt.shown.shown_at < now
  }

  // No receipt comes back from a phone that's cut off.
  claim every receipt in result { has_link(receipt, links) }

  // Whatever is due lands if it has a link. The rest stays on its way, but for a text that missed
  // its minute.
  claim every packet in old @packets {
    if (packet.due_at == now or packet.due_at < now and packet.can_wait())
        and links.get(packet.phone) is some(link)
        and link.carries(packet.channel) {
      match packet.cargo {
        :message(send) => any Network.hand_over(_, handed, _, _) returned _ { handed == send }
        :receipt(receipt) => result.has(receipt)
      }
    } else if packet.due_at > now or packet.can_wait() {
      @packets.has(packet)
    }
  }

  @clock = proof_only(now)
  var receipts = List<Receipt>()
  for packet in replace(edit @packets, []) {
    link = links[packet.phone]
    if packet.is_due(now) and link.carries(packet.channel) {
      match packet.cargo {
        :message(send) => @hand_over(send, link, now)
        :receipt(receipt) => receipts.push(receipt)
      }
    } else if packet.due_at > now or packet.can_wait() {
      @packets.push(packet)
    }
  }

  receipts
}

fn Packet.is_due(self, now: Minute) -> Bool { @due_at == now or (@due_at < now and @can_wait()) }

fn Packet.can_wait(self) -> Bool { @channel == :push or @cargo is :receipt(_) }

fn Network.hand_over(edit self, send: Send, link: Link, now: Minute) {
  proved require now == @clock and texts_land_fresh(@carried) and @carried.has(send)
  proved require now > send.at and (send.channel == :push or now == send.at + 1)

  // The phone gets the message, and any receipt that it gives is sent back.
  claim any Handset.receive(_, update, channel, at) returned _ {
    update == send.update and channel == send.channel and at == now
  }

  claim after Handset.receive returned some(receipt) {
    any Network.launch(_, cargo, _, channel, over, at) returned _ {
      cargo == :receipt(receipt) and channel == send.channel and over == link and at == now
    }
  }

  (update, channel) = (send.update, send.channel)
  if @handsets[update.phone].receive(update, channel, now) is some(receipt) {
    @launch(:receipt(receipt), update.phone, channel, link, now)
  } else {
    @drops.push(Drop { update, channel, at: now })
  }
}

fn Network.launch(edit self, cargo: Cargo, phone: Size, channel: Channel, link: Link, now: Minute) {
  proved require is_genuine(Packet { cargo, phone, channel, due_at: now + 1 }, @carried, @handsets)

  // Nothing is lost here but by one draw, at the network's own odds.
  claim random.Rng.chance.calls.size == 1
  claim before random.Rng.chance(_, odds) { identical(odds, old @loss_rate) }
  claim random.Rng.chance returned true
    or @packets.last() is some(packet)
      and @packets == old @packets + [packet]
      and packet == Packet { cargo, phone, channel, due_at: packet.due_at }
      and packet.due_at <= now + if link.is_congested { 121 } else { 1 }

  if @rng.chance(@loss_rate) { return }
  var packet = Packet { cargo, phone, channel, due_at: now + transit_minutes }
  if link.is_congested and packet.can_wait() { packet.due_at += @rng.between(15, 120) }
  @packets.push(packet)
}
