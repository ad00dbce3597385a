import ../city/city { Customer }
import ../city/routine { Diary }
import ../rules/update { Stage, Update }
import ./tally { Tally, urgent_tally }

// Bisi is online from 13:00 to 13:20 every day, but her battery is dead on Wednesday evening.
fn one_phone(updates: [(Stage, Int)]) -> Week {
  var diary = Diary.steady(:data_off)
  for day in 0..7 { diary.mark(:online, day * 1440 + 780, 20) }
  diary.mark(:dead, 2 * 1440 + 1080, 300)
  bisi = Customer { phone: 0, name: "Bisi", area: "Yaba", carrier: :glo, routine: :rationer, diary }
  news = List.filled_by(updates.size, i => Update {
    order: i,
    phone: 0,
    stage: updates[i].0,
    created_at: updates[i].1,
  })

  var week = Week(City { seed: 1, customers: [bisi], updates: news, loss_rate: 0.0 }, 600)
  week.run_until(3 * 1440)
  week
}

test "the same update costs a text on Monday, and waits for a free push on Tuesday" {
  messages = one_phone([(:on_the_way, 750), (:on_the_way, 1440 + 750)]).console().outbox.messages
  expect messages.map(it => (it.outcome(), it.delay())) == [(:by_text, 1), (:by_push, 31)]
}

test "after a text is lost, the next to that phone is held for half an hour" {
  evening = 2 * 1440 + 1100
  week = one_phone([(:on_the_way, evening), (:on_the_way, evening + 10)])
  expect week.console().outbox.sends.map(send => send.at - evening) == [0, 30]
}

type Meddling = pass_time(u8) | outage(Carrier?, Fault, u8) | limit(u8) | text_everyone

fn meddle(edit week: Week, meddling: Meddling) {
  match meddling {
    :pass_time(minutes) => week.run_until(week.now + minutes)
    :outage(only, fault, minutes) =>
      week.start_outage(Carrier.all.filter(it => only is none or only == it), fault, minutes)
    :limit(naira) => week.set_daily_limit(naira)
    :text_everyone => for id in 0..week.console().outbox.messages.size { week.text_by_hand(id) }
  }
}

// The proofs cover the outbox and the phone apart. This follows each message from one to the other.
fn expect_honest(run: Run) {
  for phone, handset in run.network.handsets {
    for shown in handset.screen {
      expect shown.update.phone == phone
      expect run.outbox.sends.any(
        send => send.update == shown.update
          and send.channel == shown.channel
          and send.at < shown.shown_at
      )
    }
  }

  for message in run.outbox.messages {
    :confirmed(receipt, heard_at) = message.status else continue
    expect run.network.handsets[message.update.phone].screen.has(receipt.shown)
    expect receipt.shown.shown_at < heard_at
  }

  // A real inbox can't hide a text, so none may land once it has expired, or after newer news is on
  // the screen.
  for text in run.outbox.sends.filter(send => send.channel == :text) {
    expect text.at + 1 < text.update.expires_at()
    screen = run.network.handsets[text.update.phone].screen
    expect not screen.any(it => text.update.is_older_than(it.update) and it.shown_at <= text.at + 1)
  }
}

const lagos = City(1)

test "whatever the lead does, phones show what was sent and receipts tell the truth" (
  steps: [Meddling; 6],
) {
  set_time_limit(120s)
  var week = Week(City { ..lagos, updates: lagos.updates.filter(it => it.phone % 6 == 0) }, 900)
  week.run_until(540)
  for step in steps {
    meddle(edit week, step)
    week.run_until(week.now + 10)
  }

  for run in week.runs { expect_honest(run) }
}

test "congestion really does land old pushes after new ones, and the phones drop them" {
  var week = Week(lagos, 480)
  week.start_outage(Carrier.all, :congestion, 1440)
  week.run_until(1440)
  expect week.console().network.drops.count(drop => drop.at < drop.update.expires_at()) > 5
  expect_honest(week.console())
}

test "on the page's starting budget, the console beats each simpler strategy" {
  set_time_limit(120s)
  var week = Week(City(each(1, 2, 3)), 600)
  week.run_until(last_minute)
  ours = week.console().outbox.messages
  expect Tally(ours).of(:waiting) == 0
  for rival in week.runs[1..] {
    expect Tally(ours).useful() > Tally(rival.outbox.messages).useful()
    expect urgent_tally(ours).useful() > urgent_tally(rival.outbox.messages).useful()
  }
}

// In week 1, the console used to text order 1584 on Sunday at 12:15, a minute before it expired.
test "every strategy is honest for a whole week" {
  set_time_limit(120s)
  var week = Week(lagos, 600)
  week.run_until(last_minute)
  for run in week.runs { expect_honest(run) }
}
