import ../city/city { Carrier, City, Customer }
import ../city/routine { Diary }
import ../console/helpers as console_helpers { rules_of, rules_with }
import ../console/texting { TextingRule }
import ../rules/clock { last_minute }
import ../rules/update { Stage, Update }
import ./helpers { lagos, sleepers }
import ./meddling { Meddling, meddle, picked_ids }
import ./week { Week }

// The console is set to Never, so every text is the lead's. The clock is at the first news.
fn left_to_the_lead(news: [(Size, Stage, Int)], daily_limit: Size = 600) -> Week {
  var week = sleepers(news, daily_limit, rules: rules_with(:never_text, Stage.all))
  week.run_until(news[0].2)
  week
}

// The order and the minute of each text.
fn texts(week: Week) -> List<(Size, Minute)> {
  week.console().outbox.sends.filter(it => it.channel == :text).map(it => (it.update.order, it.at))
}

test "a booked text goes in its minute, even for a stage set to Never, and counts as by hand" {
  var week = left_to_the_lead([(0, :packed, 600)])
  week.book_text(0)
  week.run_until(614)
  expect week.booked_at(0) == 615 and texts(week) == [] and week.texts_by_hand == 0
  week.run_until(each(615, 700))
  expect week.booked_at(0) is none and texts(week) == [(0, 615)] and week.texts_by_hand == 1
}

test "booking twice keeps the first time, and a cancelled booking never goes" {
  var week = left_to_the_lead([(0, :packed, 600), (1, :packed, 600)])
  for id in [0, 1] { week.book_text(id) }
  week.run_until(614)
  for id in [0, 1] { week.book_text(id) }
  week.cancel_booking(0)
  week.run_until(700)
  expect texts(week) == [(1, 615)]
}

test "the last of the money goes to the first booking, and one that's made again goes last" {
  var week = left_to_the_lead([(0, :arriving, 600), (1, :packed, 600), (2, :packed, 600)], 12)
  for id in [0, 2, 1] { week.book_text(id) }
  week.cancel_booking(0)
  week.book_text(0)
  week.run_until(615)
  expect texts(week) == [(2, 615), (1, 615)] and week.bookings.pending == []
  expect [0, 1, 2].map(id => week.unpaid_at(id)) == [some(615), none, none]

  // The one that went without isn't tried again.
  week.set_daily_limit(600)
  week.run_until(700)
  expect texts(week).size == 2 and week.texts_by_hand == 2
}

test "a notice of no money stays until the update stops waiting, and a refused booking leaves it" {
  var week = left_to_the_lead([(0, :arriving, 600)], 0)
  week.book_text(0)
  week.run_until(624)
  week.book_text(0)
  expect week.booked_at(0) is none and week.unpaid_at(0) == 615
  week.run_until(625)
  expect week.unpaid_at(0) is none
}

test "a booking needs money only in its own minute, which may be tomorrow's" {
  var week = left_to_the_lead([(0, :packed, 1430), (1, :packed, 1430)], 6)
  week.text_by_hand(0)
  week.book_text(1)
  week.run_until(1500)
  expect texts(week) == [(0, 1430), (1, 1445)]
  expect week.console().outbox.budget.days[..2].map(day => day.spent) == [6, 6]
}

test "the console's decisions come first, and may take the last of the money or text it themselves" {
  var week = left_to_the_lead([(0, :packed, 600), (1, :arriving, 600)], 6)
  week.book_text(each(0, 1))
  week.run_until(614)
  week.set_rules(rules_with(:always, Stage.all))
  week.run_until(700)
  expect texts(week) == [(1, 615)] and week.texts_by_hand == 0
}

test "a booking is dropped when its order moves on, even in its own minute" {
  var week = left_to_the_lead([(0, :packed, 600), (0, :on_the_way, each(601, 615))])
  week.book_text(0)
  week.run_until(800)
  expect texts(week) == [] and week.texts_by_hand == 0 and week.bookings.pending == []
}

test "a receipt that comes back in the booked minute is heard first" {
  due = each(616, 617)
  var diary = Diary.steady(:data_off)
  diary.mark(:online, 615, 20)
  waker = Customer { ..lagos.customers[0], diary }
  update = Update { order: 0, phone: 0, stage: :packed, created_at: 600 }
  town = City { seed: 1, customers: [waker], updates: [update], loss_rate: 0.0 }
  var week = Week(town, 600, rules_with(:never_text, Stage.all))
  week.run_until(due - 15)
  week.book_text(0)
  week.run_until(700)
  expect week.console().outbox.messages[0].status is :confirmed(_, at) and at == 617
  expect texts(week).size == if due == 617 { 0 } else { 1 }
}

test "a text by hand ends a booking, and isn't paid for again" {
  var week = left_to_the_lead([(0, :packed, 600)])
  week.start_outage(Carrier.all, :blackout, 60)
  week.book_text(0)
  week.text_by_hand(0)
  expect week.booked_at(0) is none
  week.run_until(700)
  expect texts(week) == [(0, 600)] and week.texts_by_hand == 1
}

test "a text can be booked with 17 minutes left, but not with 16" {
  var week = left_to_the_lead([(0, :arriving, 600), (1, :arriving, 600)])
  week.run_until(608)
  week.book_text(0)
  week.run_until(609)
  week.book_text(1)
  expect week.booked_at(0) == 623 and week.booked_at(1) is none
  week.run_until(700)
  expect texts(week) == [(0, 623)] and week.console().outbox.messages[0].outcome() == :by_text
}

test "a text can be booked for the week's last minute, and no later" {
  var week = left_to_the_lead([(0, :packed, last_minute - 15), (1, :packed, last_minute - 15)])
  week.book_text(0)
  week.run_until(last_minute - 14)
  week.book_text(1)
  expect week.booked_at(1) is none
  week.run_until(last_minute)
  expect texts(week) == [(0, last_minute)]
}

// The lead as she was before there were bookings, who keeps notes and watches the clock.
type Watcher { week: Week, notes: List<(Size, Int)> = [], went_without: Map<Size, Int> = Map() }

fn Watcher.wait(edit self, minutes: Int) {
  for _ in 0..minutes {
    @week.run_until(@week.now + 1)
    for (id, at) in @notes {
      if at != @week.now { continue }
      today = @week.console().outbox.budget.days[0]
      has_time = @week.console().outbox.messages[id].update.expires_at() > at + 1
      if has_time and today.limit - today.spent < 6 { @went_without[id] = at }
      @week.text_by_hand(id)
    }
  }
}

// Where the week would book or cancel, she only changes her notes.
fn Watcher.follow(edit self, meddling: Meddling) {
  match meddling {
    :book(picks) => for id in picked_ids(@week, picks) {
      if @notes.any(note => note.0 == id and note.1 > @week.now) { continue }
      @notes.push((id, @week.now + 15))
      if @week.console().outbox.messages[id].update.expires_at() > @week.now + 16 {
        _ = @went_without.swap_remove(id)
      }
    }
    :cancel(picks) => for id in picked_ids(@week, picks) { @notes.retain(note => note.0 != id) }
    else => meddle(edit @week, meddling)
  }
}

type Step = Meddling
  where it is :book(_) | :cancel(_) | :text(_) | :leave_money(_) | :wide_outage(_, _)

type Pause = Int where 0 <= it <= 16

test "a week with bookings is the week of a lead who watches the clock and texts by hand" (
  steps: [(u8, Step, Pause); 8],
  chosen: [TextingRule; 5],
) {
  set_time_limit(120s)
  var week = Week(lagos, 900, rules_of(chosen))
  week.run_until(540)
  var watcher = Watcher { week }
  for (to_book, step, pause) in steps {
    for meddling in [Meddling.book(to_book), step] {
      meddle(edit week, meddling)
      watcher.follow(meddling)
    }

    week.run_until(week.now + pause)
    watcher.wait(pause)
    expect week.texts_by_hand == watcher.week.texts_by_hand
    for id, message in watcher.week.console().outbox.messages {
      is_still_due = message.status == :waiting and message.texted_at is none
      expect week.unpaid_at(id) == if is_still_due { watcher.went_without.get(id) } else { none }
    }

    for i, run in week.runs {
      twin = watcher.week.runs[i]
      expect run.outbox.sends == twin.outbox.sends and run.outbox.messages == twin.outbox.messages
      expect run.outbox.budget == twin.outbox.budget and run.unanswered == twin.unanswered
    }
  }
}
