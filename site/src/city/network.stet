// Carries messages out to the phones and receipts back, and loses or delays some of each.
import random
import ../rules/clock { Minute }
import ../rules/handset { Handset, Receipt }
import ../rules/outbox { Send }
import ../rules/update { Channel, Update, transit_minutes }
import ./outage { Link }

type Cargo = message(Update) | receipt(Receipt)

data Packet { cargo: Cargo, phone: Size, channel: Channel, due_at: Int }

// A message that reached its phone too late, and that the phone kept off its screen.
pub data Drop { update: Update, at: Minute }

pub type Network {
  pub readonly handsets: List<Handset>,
  pub readonly drops: List<Drop> = [],
  packets: List<Packet> = [],
  rng: random.Rng,
  loss_rate: F64,
}

pub fn Network.new(phones: Size, seed: Int, loss_rate: F64) -> Network {
  Network { handsets: List.filled(phones, Handset()), rng: random.new(seed), loss_rate }
}

pub fn Network.carry(edit self, send: Send, link: Link) {
  @launch(:message(send.update), send.update.phone, send.channel, link, send.at)
}

// Lands whatever is due, and returns the receipts that reach the console. A push or a receipt waits
// for its link to come back. A text doesn't, since a phone's own inbox would show it however late.
pub fn Network.advance(edit self, links: [Link], now: Minute) -> List<Receipt> {
  var receipts = List<Receipt>()
  for packet in replace(edit @packets, []) {
    link = links[packet.phone]
    if packet.due_at <= now and link.carries(packet.channel) {
      match packet.cargo {
        :message(update) => @hand_over(update, packet.channel, link, now)
        :receipt(receipt) => receipts.push(receipt)
      }
    } else if packet.due_at > now or packet.can_wait() {
      @packets.push(packet)
    }
  }

  receipts
}

fn Packet.can_wait(self) -> Bool { @channel == :push or @cargo is :receipt(_) }

fn Network.hand_over(edit self, update: Update, channel: Channel, link: Link, now: Minute) {
  if @handsets[update.phone].receive(update, channel, now) is some(receipt) {
    @launch(:receipt(receipt), update.phone, channel, link, now)
  } else {
    @drops.push(Drop { update, at: now })
  }
}

fn Network.launch(edit self, cargo: Cargo, phone: Size, channel: Channel, link: Link, now: Minute) {
  if @rng.chance(@loss_rate) { return }
  var packet = Packet { cargo, phone, channel, due_at: now + transit_minutes }
  if link.is_congested and packet.can_wait() { packet.due_at += @rng.between(15, 120) }
  @packets.push(packet)
}
