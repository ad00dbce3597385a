// A text by hand that the lead has put off, to give a phone a little longer to wake.
import ../rules/clock { Minute }
import ../rules/message { Message }

pub const booking_delay = 15

// `id` is the message's place in the console's outbox.
pub data Booking { id: Size, at: Minute }

// The minute for a text that's booked now, or none if it's already certain that it couldn't go.
// Money doesn't come into it, since the budget may change by then.
pub fn booking_time(message: Message, now: Minute) -> Minute? {
  claim if result is some(at) { at == now + 15 }
  claim (result is not none)
    == (message.status == :waiting
      and message.texted_at is none
      and now + 16 < message.update.expires_at()
      and now + 15 < 7 * 1440)

  at = try Minute.of(now + booking_delay)
  if message.is_waiting() and message.is_textable(at) { at } else { none }
}

// Dropping bookings a minute at a time leaves the same ones as dropping them all at once.
pub proof fn later_of_later(bookings: [Booking], now: Int) {
  claim bookings.filter(it => it.at > now).filter(it => it.at > now + 1)
    == bookings.filter(it => it.at > now + 1)

  if bookings.size > 0 { later_of_later(bookings[..bookings.size - 1], now) }
}
