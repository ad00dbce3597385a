// What the lead can do to a week, for the tests that draw her steps at random. Each of those says
// in a `where` which kinds it draws, so that a kind that's added here doesn't thin out its own.
import ../city/city { Carrier }
import ../city/outage { Fault }
import ../console/helpers { rules_of }
import ../console/texting { TextingRule }
import ../rules/clock { day_of }
import ./week { Week }

pub type FewTexts = Int where 0 <= it <= 20

// An `outage` is on one network, or on all if it names none. Most that are drawn are short and
// narrow, so the two kinds after it are for tests that need a wide or a long one often.
pub type Meddling =
  | pass_time(minutes: u8)
  | outage(Carrier?, Fault, minutes: u8)
  | wide_outage(Fault, minutes: u8)
  | long_outage(Fault, is_everywhere: Bool)
  | end_outage(which: u8)
  | end_outages
  | limit(naira: u8)
  | leave_money(FewTexts)
  | rules([TextingRule; 5])
  | text_everyone
  | text_phone(which: u8)
  | text(picks: u8)
  | book(picks: u8)
  | cancel(picks: u8)

pub fn meddle(edit week: Week, meddling: Meddling) {
  match meddling {
    :pass_time(minutes) => week.run_until(week.now + minutes)
    :outage(only, fault, minutes) =>
      week.start_outage(Carrier.all.filter(it => only is none or only == it), fault, minutes)
    :wide_outage(fault, minutes) => week.start_outage(Carrier.all, fault, minutes)
    :long_outage(fault, is_everywhere) =>
      week.start_outage(if is_everywhere { Carrier.all } else { [:mtn] }, fault, 180)
    :end_outage(which) => if not week.outages.is_empty() {
      week.end_outage(Int(which) % week.outages.size)
    }
    :end_outages => for index in 0..week.outages.size { week.end_outage(index) }
    :limit(naira) => week.set_daily_limit(naira)
    :leave_money(texts) =>
      week.set_daily_limit(week.console().outbox.budget.days[day_of(week.now)].spent + 6 * texts)
    :rules(chosen) => week.set_rules(rules_of(chosen))
    :text_everyone => for id in 0..week.console().outbox.messages.size { week.text_by_hand(id) }
    :text_phone(which) => {
      phone = Int(which) % week.city.customers.size
      for id in week.console().outbox.waiting_for(phone) { week.text_by_hand(id) }
    }
    :text(picks) => for id in picked_ids(week, picks) { week.text_by_hand(id) }
    :book(picks) => for id in picked_ids(week, picks) { week.book_text(id) }
    :cancel(picks) => for id in picked_ids(week, picks) { week.cancel_booking(id) }
  }
}

// `picks` has a bit for each of the eight oldest waiting updates, and also chooses their order.
pub fn picked_ids(week: Week, picks: u8) -> List<Size> {
  waiting = week.console().outbox.waiting_by_worth().sorted()
  var ids = List<Size>()
  for bit in 0..min(8, waiting.size) {
    if (picks >> bit) & 1 == 1 { ids.push(waiting[bit]) }
  }

  if picks % 3 == 0 { ids.reversed() } else { ids }
}
