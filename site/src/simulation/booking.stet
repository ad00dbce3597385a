// A text by hand that the lead has put off, to give a phone a little longer to wake. This file
// keeps the bookings, and week_bookings.stet tries each when its minute comes.
import ../rules/clock { Minute }
import ../rules/message { Message }
import ../rules/update { Update }

pub const booking_delay = 15

// `id` is the message's place in the console's outbox.
pub data Booking { id: Size, at: Minute }

pub type Bookings {
  // Those that are still to be tried, in the order that they were made.
  pub readonly pending: List<Booking>,
  // Those that were dropped for lack of money, and haven't been made again.
  pub readonly unpaid: List<Booking>,
}
  // An update has one booking at a time.
  claim every later in 0..@pending.size {
    every earlier in 0..later { @pending[earlier].id != @pending[later].id }
  }

pub fn Bookings.new() -> Bookings { Bookings { pending: [], unpaid: [] } }

// Each booking is for one of the first `queued` updates, and for a minute that's still to come. It
// leaves time for its text to land.
pub spec fn Bookings.are_ahead(self, now: Minute, updates: [Update], queued: Int) -> Bool {
  every booking in @pending {
    booking.id < queued
      and now < booking.at <= now + 15
      and booking.at + 1 < updates[booking.id].expires_at()
  }
}

// Each of the earlier bookings has kept its place, unless its minute has come, and none is new.
pub spec fn Bookings.are_what_remains(self, was: Bookings, now: Minute) -> Bool {
  @pending == was.pending.filter(booking => booking.at > now)
}

pub spec fn Bookings.keep_unpaid(self, was: Bookings) -> Bool {
  every booking in was.unpaid { @unpaid.has(booking) }
}

// The minute for a text that's booked now, or none if it's already certain that it couldn't go.
// Money doesn't come into it, since the budget may change by then.
pub fn booking_time(message: Message, now: Minute) -> Minute? {
  claim if result is some(at) { at == now + 15 }
  claim (result is not none)
    == (message.status == :waiting
      and message.texted_at is none
      and now + 16 < message.update.expires_at()
      and now + 15 < 7 * 1440)

  at = try Minute.of(now + booking_delay)
  if message.is_waiting() and message.is_textable(at) { at } else { none }
}

pub fn Bookings.book(edit self, id: Size, message: Message, now: Minute) {
  if @pending.any(booking => booking.id == id) { return }
  at = booking_time(message, now) else return
  @pending.push(Booking { id, at })
  @unpaid.retain(booking => booking.id != id)
}

pub fn Bookings.cancel(edit self, id: Size) { @pending.retain(booking => booking.id != id) }

// Returns the bookings for `minute`, and leaves only the later ones.
pub fn Bookings.take_due(edit self, minute: Int) -> List<Booking> {
  due = @pending.filter(booking => booking.at == minute)
  @pending.retain(booking => booking.at > minute)
  due
}

pub fn Bookings.note_unpaid(edit self, booking: Booking) { @unpaid.push(booking) }

// When a message's text is booked for. No update is texted twice, so any text ends its booking.
pub fn Bookings.booked_at(self, id: Size, message: Message) -> Minute? {
  if message.texted_at is not none { return none }
  @pending.first_where(booking => booking.id == id)?.at
}

// When a message's booked text was dropped for lack of money, for as long as that still matters.
pub fn Bookings.unpaid_at(self, id: Size, message: Message) -> Minute? {
  if not awaits_text(message) { return none }
  @unpaid.first_where(booking => booking.id == id)?.at
}

pub fn awaits_text(message: Message) -> Bool { message.is_waiting() and message.texted_at is none }

// Dropping bookings a minute at a time leaves the same ones as dropping them all at once.
pub proof fn later_of_later(bookings: [Booking], now: Int) {
  claim bookings.filter(it => it.at > now).filter(it => it.at > now + 1)
    == bookings.filter(it => it.at > now + 1)

  if bookings.size > 0 { later_of_later(bookings[..bookings.size - 1], now) }
}
