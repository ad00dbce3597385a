// How the week takes the lead's bookings, and tries each in its minute.
part of week

pub fn Week.book_text(edit self, id: Size) {
  spec was = old @bookings
  claim identical(self, Week { ..old self, bookings: @bookings })
  claim if booking_time(@console().outbox.messages[id], @now) is some(at)
      and was.pending.all(booking => booking.id != id) {
    @bookings.pending == was.pending + [Booking { id, at }]
      and @bookings.unpaid == was.unpaid.filter(booking => booking.id != id)
  } else {
    identical(self, old self)
  }

  @bookings.book(id, @message(id), @now)
}

pub fn Week.cancel_booking(edit self, id: Size) {
  spec was = old @bookings
  claim identical(self, Week { ..old self, bookings: @bookings })
  claim @bookings.pending == was.pending.filter(booking => booking.id != id)
  claim identical(@bookings.unpaid, was.unpaid)

  @bookings.cancel(id)
}

pub fn Week.booked_at(self, id: Size) -> Minute? { @bookings.booked_at(id, @message(id)) }

pub fn Week.unpaid_at(self, id: Size) -> Minute? { @bookings.unpaid_at(id, @message(id)) }

fn Week.message(self, id: Size) -> read Message { @console().outbox.messages[id] }

// A booked text gets one try, after the minute's receipts and decisions. The outbox refuses it if
// the update is no longer waiting or has been texted, or if the money has gone. Only the last
// leaves the update still awaiting its text.
fn Week.advance_and_try_bookings(edit self) {
  claim @now == old @now + 1

  // The minute's bookings are tried once each, in the order that they were made.
  spec booked = old @bookings.pending.filter(booking => booking.at == @now + 1)
  claim Week.text_by_hand.calls.size == booked.size
  claim every booking in old @bookings.pending { booking.at > @now or was_tried(booking) }
  claim before Week.text_by_hand(week, id) {
    Week.advance_strategies returned _
      and booked.get(Week.text_by_hand.calls.size) == Booking { id, at: week.now }
  }

  // No booking lapses without a word, unless its update no longer needs a text.
  claim every booking in old @bookings.pending {
    message = @console().outbox.messages[booking.id]
    if booking.at == @now and message.status == :waiting and message.texted_at is none {
      @bookings.unpaid.has(booking)
    }
  }

  // The money is blamed only for a booking whose minute this is, and only if it has gone.
  claim every booking in @bookings.unpaid {
    (old @bookings).unpaid.has(booking)
      or (old @bookings).pending.has(booking)
        and booking.at == @now
        and is_out_of_money(@console(), @now)
  }

  next = @now + 1
  due = @bookings.take_due(next)
  @advance_strategies()
  for i, booking in due {
    invariant @now == next and every done in due[..i] { was_tried(done) }

    // Of those that have been tried, each that went without is on record, and nothing else is new.
    invariant every done in due[..i] {
      if awaits_text(@message(done.id)) { @bookings.unpaid.has(done) }
    }

    invariant every missed in @bookings.unpaid {
      (old @bookings).unpaid.has(missed)
        or (old @bookings).pending.has(missed) and missed.at == next
    }

    // Once one has gone without, the money stays gone for the rest of the minute.
    invariant @bookings.unpaid == old @bookings.unpaid or is_out_of_money(@console(), next)

    // Its text has time to land, so only the money can stop it.
    prove next + 1 < @message(booking.id).update.expires_at()
    @text_by_hand(booking.id)
    prove if awaits_text(@message(booking.id)) { is_out_of_money(@console(), next) }
    if awaits_text(@message(booking.id)) { @bookings.note_unpaid(booking) }
  }

  // No booking is from an earlier minute, so none has been dropped untried.
  prove every booking in old @bookings.pending { booking.at > next or due.has(booking) }
}

spec fn is_out_of_money(run: Run, now: Minute) -> Bool {
  today = run.outbox.budget.days[now / 1440]
  today.spent + 6 > today.limit
}

spec fn was_tried(booking: Booking) -> Bool {
  any Week.text_by_hand(week, id) returned _ { id == booking.id and week.now == booking.at }
}

// Any text since `before` for a stage that's set to Never was booked, for just that minute.
spec fn obeys_but_for(bookings: [Booking], before: [Send], week: Week) -> Bool {
  sends = week.console().outbox.sends
  every i in before.size..sends.size {
    sends[i].channel == :push
      or week.rules.of(sends[i].update.stage) != :never_text
      or any booking in bookings {
        booking.at == sends[i].at and week.city.updates.get(booking.id) == sends[i].update
      }
  }
}
