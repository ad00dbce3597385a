// A text by hand that the lead has put off, to give a phone a little longer to wake.
import ../rules/clock { Minute }
import ../rules/message { Message }

pub const booking_delay = 15

// `id` is the message's place in the console's outbox.
pub data Booking { id: Size, at: Minute }

// The minute for a text that's booked now, or none if it's already certain that it couldn't go.
// Money doesn't come into it, since the budget may change by then.
pub fn booking_time(message: Message, now: Minute) -> Minute? {
  at = try Minute.of(now + booking_delay)
  if message.is_waiting() and message.is_textable(at) { at } else { none }
}
