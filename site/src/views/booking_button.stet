// Books a waiting update's text or cancels it, and says how the booking stands.
import ../rules/clock { time_text }
import ../rules/message { Message }
import ../session
import ../simulation/booking { booking_delay, booking_time }

// One button both books and cancels, and is disabled only by ARIA, so that it keeps the focus.
pub view BookingButton(id: Size, message: Message, has_money: Bool) {
  live booked_at = session.week.booked_at(id)
  live label = if @booked_at is none { "Text in {booking_delay} min" } else { "Cancel" }

  fn press(click_count: Int) {
    // The second half of a double click would undo the first. A key's count is 0.
    if click_count > 1 { return }
    if @booked_at is none { session.book_text(id) } else { session.cancel_booking(id) }
  }

  <button
    class="small"
    aria-label="{@label}: order {message.update.order}"
    aria-disabled={@booked_at is none and booking_time(message, session.now) is none}
    on.click={press(event.click_count)}
  >
    {@label}
  </button>
  <span class="booked" role="status">
    if @booked_at is some(at) {
      "Text booked for {time_text(at)}"
      if not has_money { ", but there's no money for it now" }
    } else if session.week.unpaid_at(id) is some(at) {
      "Not texted at {time_text(at)}: there was no money"
    }
  </span>
}
