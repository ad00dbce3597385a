// The one gate that messages leave through. A strategy or a person may ask for any send at all, and
// the outbox refuses those that would break a rule.
import ./budget { Budget, text_price }
import ./clock { Minute, day_of, days_in_week }
import ./handset { Notification, Receipt }
import ./message { Message }
import ./update { Channel, Update, may_precede }

// No other file can make a Send, and the network carries nothing else to a phone.
pub type Send {
  pub readonly update: Update,
  pub readonly channel: Channel,
  pub readonly at: Minute,
}

// `clock` is the latest time that the outbox has been given. Each caller has to prove that it never
// turns that back, so nothing can be backdated to get past a rule.
pub type Outbox {
  pub readonly messages: List<Message>,
  pub readonly sends: List<Send>,
  pub readonly budget: Budget,
  pub readonly first_waiting: Size,
  pub readonly clock: ProofOnly<Minute> = proof_only(0),
}
  // Nothing was sent but a queued message.
  claim every send in @sends {
    any message in @messages { message.update == send.update }
  }
  // Nothing was sent once it had expired.
  claim every send in @sends {
    send.at < send.update.created_at + send.update.stage.lifetime
  }
  // Nothing was sent once its order had moved on.
  claim every send in @sends {
    every newer in @messages {
      if send.update.is_older_than(newer.update) { send.at < newer.update.created_at }
    }
  }
  // A phone's own inbox can't hide a text, so none was sent that would be stale when it landed.
  claim texts_land_fresh(@sends)
  // No send is ever struck from the record that the claims above rely on.
  claim every method {
    every i, send in old @sends { @sends.get(i) == send }
  }
  // Nothing but `send` sends anything, or spends any money.
  claim every method except [send] { @sends == old @sends }
  // Each day's bill is just what its texts cost, and is within that day's limit.
  claim every day in 0..days_in_week {
    @sends.count(send => send.channel == :text and send.at / 1440 == day) * text_price
        == @budget.days[day].spent
      and @budget.days[day].spent <= @budget.days[day].limit
  }
  // Every text that was paid for has marked a message of its own, so none is paid for twice.
  claim every update: Update {
    @sends.count(send => send.channel == :text and send.update == update)
      == @messages.count(message => message.texted_at is not none and message.update == update)
  }
  // Only the operations lead moves a limit, so none is ever raised to make room for a text.
  claim every method except [set_daily_limit] {
    every day, was in old @budget.days { @budget.days[day].limit == was.limit }
  }
  // A confirmed message holds the receipt for that very update. It was sent on the receipt's
  // channel, then shown, and then heard of.
  claim every message in @messages {
    if message.status is :confirmed(receipt, heard_at) {
      receipt.shown.update == message.update
        and follows_a_send(receipt.shown, @sends)
        and receipt.shown.shown_at < heard_at
    }
  }
  // Nothing but a receipt coming back makes a message confirmed.
  claim every method except [confirm] {
    every id, message in @messages {
      if message.status is :confirmed(_, _) { (old @messages).get(id)?.status == message.status }
    }
  }
  // No message is ever lost, none goes back to waiting, and a confirmed one never changes again.
  claim every method {
    every id, was in old @messages {
      @messages.get(id) is some(message) and may_become(was, message)
    }
  }
  // Nothing but `add` queues a message.
  claim every method except [add] { @updates() == (old self).updates() }
  // An order's updates came in one stage after another, so none is here twice.
  claim every later in 0..@messages.size {
    every earlier in 0..later {
      may_precede(@messages[earlier].update, @messages[later].update)
    }
  }
  // Newer news ends a message's chances, and `replaced_at` is never anything but such a time.
  claim every older in @messages {
    every newer in @messages {
      if older.update.is_older_than(newer.update) { had_ended(older, newer.update.created_at) }
    }
  }
  claim every older in @messages {
    if older.replaced_at is some(at) {
      any newer in @messages {
        older.update.is_older_than(newer.update) and newer.update.created_at == at
      }
    }
  }
  // Nothing on record is dated in the future, and nothing was sent before it came in.
  claim every message in @messages { has_happened(message, @clock) }
  claim every send in @sends { send.update.created_at <= send.at <= @clock }
  // Each minute's work starts at `first_waiting`, and misses nothing by that.
  claim @first_waiting <= @messages.size
  claim every id in 0..@first_waiting { not @messages[id].is_waiting() }

pub spec fn follows_a_send(shown: Notification, sends: [Send]) -> Bool {
  any send in sends {
    send.update == shown.update and send.channel == shown.channel and send.at < shown.shown_at
  }
}

// Each text lands before it expires, and before any newer news of its order could.
pub spec fn texts_land_fresh(sends: [Send]) -> Bool {
  every text in sends {
    if text.channel == :text {
      text.at + 1 < text.update.created_at + text.update.stage.lifetime and every other in sends {
        if other.update.order == text.update.order and other.at <= text.at {
          other.update == text.update or Int(other.update.stage) < Int(text.update.stage)
        }
      }
    }
  }
}

spec fn has_happened(message: Message, now: Minute) -> Bool {
  message.update.created_at <= now and match message.status {
    :waiting => true
    :replaced => message.replaced_at is some(at) and at <= now
    :expired => message.update.expires_at() <= now
    :confirmed(_, heard_at) => heard_at <= now
  }
}

// From the minute `by` on, it could no longer be sent, or be shown in time to count as useful.
spec fn had_ended(message: Message, by: Minute) -> Bool {
  message.status != :waiting
    and (message.replaced_at is some(at) and at <= by
      or message.update.expires_at() <= by
      or message.status is :confirmed(receipt, _) and receipt.shown.shown_at < by)
}

spec fn may_become(was: Message, message: Message) -> Bool {
  match was.status {
    :waiting =>
      message.update == was.update and (was.texted_at is none or message.texted_at == was.texted_at)
    :replaced | :expired => {
      is_confirmed = message.status is :confirmed(_, _)
      message == Message { ..was, status: if is_confirmed { message.status } else { was.status } }
    }
    :confirmed(_, _) => message == was
  }
}

pub spec fn Outbox.updates(self) -> [Update] { @messages.map(message => message.update) }

pub fn Outbox.new(daily_limit: Size) -> Outbox {
  claim result.messages.is_empty() and every day in result.budget.days { day.limit == daily_limit }

  Outbox { messages: [], sends: [], budget: Budget(daily_limit), first_waiting: 0 }
}

// Queues an update, in place of any older one for its order that's still waiting.
pub fn Outbox.add(edit self, update: Update) {
  proved require update.created_at >= @clock
  proved require every message in @messages { may_precede(message.update, update) }

  // A minute's news comes in before anything is sent in that minute.
  proved require every send in @sends { send.at < update.created_at }
  claim @clock == update.created_at and @updates() == (old self).updates() + [update]
  claim @messages.size == old @messages.size + 1 and @messages.last() == Message { update }
  claim every id, was in old @messages {
    if was.is_waiting()
        and was.update.order == update.order
        and Int(was.update.stage) < Int(update.stage) {
      @messages[id] == Message { ..was, status: :replaced, replaced_at: update.created_at }
    } else {
      @messages[id] == was
    }
  }

  @clock = proof_only(update.created_at)
  for id in @first_waiting..@messages.size {
    edit message = @messages[id]
    if message.is_waiting() and message.update.is_older_than(update) {
      message.status = :replaced
      message.replaced_at = update.created_at
    }
  }

  @messages.push(Message { update })
}

pub fn Outbox.expire(edit self, now: Minute) {
  proved require now >= @clock
  claim @clock == now
  claim @messages.size == old @messages.size
  claim every id, was in old @messages {
    if was.is_waiting() and now >= was.update.created_at + was.update.stage.lifetime {
      @messages[id] == Message { ..was, status: :expired }
    } else {
      @messages[id] == was
    }
  }

  @clock = proof_only(now)
  for id in @first_waiting..@messages.size {
    edit message = @messages[id]
    if message.is_waiting() and now >= message.update.expires_at() { message.status = :expired }
  }

  while @first_waiting < @messages.size and not @messages[@first_waiting].is_waiting() {
    @first_waiting += 1
  }
}

// Returns what to put on the network, or none if it's refused. No message is paid for twice.
pub fn Outbox.send(edit self, id: Size, channel: Channel, now: Minute) -> Send? {
  require id < @messages.size
  proved require now >= @clock
  spec was = old @messages[id]
  spec today = old @budget.days[day_of(now)]
  spec may_text = was.texted_at is none
    and now + 1 < was.update.expires_at()
    and today.spent + text_price <= today.limit
  claim (result is not none)
    == (was.is_waiting() and now < was.update.expires_at() and (channel == :push or may_text))
  claim if result is some(send) {
    @sends == old @sends + [send] and send == Send { update: was.update, channel, at: now }
  } else {
    identical(self, old self)
  }

  claim @messages.size == old @messages.size
  claim every other, message in old @messages { other == id or @messages[other] == message }
  claim if result is not none {
    @messages[id]
      == if channel == :text {
        Message { ..was, texted_at: now }
      } else {
        Message { ..was, pushed_at: now }
      }
  }

  edit message = @messages[id]
  if not message.is_waiting() or now >= message.update.expires_at() { return none }
  match channel {
    :push => message.pushed_at = now
    :text => {
      if not message.is_textable(now) or not @budget.pay_for_text(day_of(now)) { return none }
      message.texted_at = now
    }
  }

  send = Send { update: message.update, channel, at: now }
  @sends.push(send)
  @clock = proof_only(now)
  send
}

// A receipt may be slow, so it also confirms a message that was replaced or expired meanwhile. One
// that no send on record could have earned is ignored, and so is a repeat. Returns whether it
// confirmed a message.
pub fn Outbox.confirm(edit self, receipt: Receipt, now: Minute) -> Bool {
  proved require now >= @clock
  spec is_earned = follows_a_send(receipt.shown, old @sends) and receipt.shown.shown_at < now
  claim @messages.size == old @messages.size
  claim every id, was in old @messages {
    @messages[id] == was
      or (is_earned
        and was.update == receipt.shown.update
        and @messages[id] == Message { ..was, status: :confirmed(receipt, now) })
  }

  claim result == (@messages != old @messages)
  claim if is_earned {
    any message in @messages {
      message.update == receipt.shown.update and message.status is :confirmed(_, _)
    }
  }

  @clock = proof_only(now)
  shown = receipt.shown
  if shown.shown_at >= now or @sends.last_where(send => send.could_cause(shown)) is none {
    return false
  }

  id = @messages.find_last_where(message => message.update == shown.update) else return false
  if @messages[id].status is :confirmed(_, _) { return false }
  @messages[id].status = :confirmed(receipt, now)
  true
}

fn Send.could_cause(self, shown: Notification) -> Bool {
  @update == shown.update and @channel == shown.channel and @at < shown.shown_at
}

pub fn Outbox.set_daily_limit(edit self, limit: Size, now: Minute) {
  proved require now >= @clock
  claim @messages == old @messages
  claim every day, was in old @budget.days {
    @budget.days[day].limit == if day < now / 1440 { was.limit } else { max(limit, was.spent) }
  }

  @clock = proof_only(now)
  @budget.set_limit(limit, day_of(now))
}

pub fn Outbox.waiting_for(self, phone: Size) -> List<Size> {
  claim every id in 0..@messages.size {
    result.has(id) == (@messages[id].status == :waiting and @messages[id].update.phone == phone)
  }

  var ids = List<Size>()
  for id in @first_waiting..@messages.size {
    if @messages[id].is_waiting() and @messages[id].update.phone == phone { ids.push(id) }
  }

  ids
}

// Has the most urgent first, so that they get the money if it's short, and otherwise the oldest.
pub fn Outbox.waiting_by_worth(self) -> List<Size> {
  claim every id in 0..@messages.size { result.has(id) == (@messages[id].status == :waiting) }
  claim every i in 1..result.size {
    @messages[result[i - 1]].update.stage.worth >= @messages[result[i]].update.stage.worth
  }

  var ids = List<Size>()
  for id in @first_waiting..@messages.size {
    if @messages[id].is_waiting() { ids.push(id) }
  }

  ids.sorted_by(id => -@messages[id].update.stage.worth)
}
