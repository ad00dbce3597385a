import ../city/city { Customer }
import ../city/routine { Diary }
import ../console/helpers as console_helpers { rules_with }
import ../console/texting { TextingRule }
import ../rules/update { Stage, Update }
import ./helpers { lagos, opening_week, sleepers, tuesday_at_11 }
import ./meddling { Meddling, meddle }
import ./tally { Tally, urgent_tally }

// Bisi is online from 13:00 to 13:20 every day, but her battery is dead on Wednesday evening.
fn one_phone(updates: [(Stage, Int)]) -> Week {
  var diary = Diary.steady(:data_off)
  for day in 0..7 { diary.mark(:online, day * 1440 + 780, 20) }
  diary.mark(:dead, 2 * 1440 + 1080, 300)
  bisi = Customer { phone: 0, name: "Bisi", area: "Yaba", carrier: :glo, routine: :rationer, diary }
  news = List.filled_by(updates.size, i => Update {
    order: i,
    phone: 0,
    stage: updates[i].0,
    created_at: updates[i].1,
  })

  var week = Week(City { seed: 1, customers: [bisi], updates: news, loss_rate: 0.0 }, 600)
  week.run_until(3 * 1440)
  week
}

test "the same update costs a text on Monday, and waits for a free push on Tuesday" {
  messages = one_phone([(:on_the_way, 750), (:on_the_way, 1440 + 750)]).console().outbox.messages
  expect messages.map(it => (it.outcome(), it.delay())) == [(:by_text, 1), (:by_push, 31)]
}

test "after a text gets no receipt, its phone is unreachable for half an hour" {
  evening = 2 * 1440 + 1100
  week = one_phone([(:on_the_way, evening), (:on_the_way, evening + 10)])
  expect week.console().outbox.sends.map(send => send.at - evening) == [0, 30]
}

test "news that comes in together doesn't spend what's kept for the riders" {
  stages = [(Stage.accepted, 1020), (Stage.on_the_way, 1030), (Stage.arriving, 1080)]
  var week =
    sleepers([0, 1, 2, 3].flat_map(order => stages.map(it => (Size(order), it.0, it.1))), 24)
  week.run_until(1200)

  // Three of the four texts are kept for the four riders that are still to arrive.
  expect week.console().outbox.sends.map(send => send.update.stage)
    == [:on_the_way, :arriving, :arriving, :arriving]
}

test "the day's last text goes to a rider who's arriving, and not to older news that was waiting" {
  var week = sleepers(
    [(0, :accepted, 1020), (1, :accepted, 1020), (0, :on_the_way, 1030), (1, :arriving, 1040)],
    6,
  )
  week.run_until(1200)
  expect week.console().outbox.sends.map(send => (send.update.stage, send.at))
    == [(:arriving, 1040)]
}

type Gap = Int where 1 <= it <= 3
type FewTexts = Int where 1 <= it <= 12

// The gaps between an order's stages are short, so that updates often come in together.
test "no text goes to lesser news while a sleeper's urgent news goes without" (
  orders: [[Gap; 5]; 4],
  texts: FewTexts,
) {
  var news = List<(Size, Stage, Int)>()
  for order, gaps in orders {
    for i, stage in Stage.all { news.push((order, stage, 1020 + gaps[..=i].sum())) }
  }

  var week = sleepers(news, 6 * texts)
  week.run_until(1020)
  for now in 1021..1040 {
    week.run_until(now)
    outbox = week.console().outbox
    passed_over = outbox.messages.filter(
      it => it.is_waiting() and not it.was_sent() and it.update.stage.is_urgent()
    )
    for text in outbox.sends.filter(send => send.at == now) {
      expect passed_over.all(it => it.update.stage.worth <= text.update.stage.worth)
    }
  }
}

// Follows each message from the outbox to its phone and back, with none of the claims' helpers.
fn expect_honest(run: Run) {
  for phone, handset in run.network.handsets {
    for shown in handset.screen {
      expect shown.update.phone == phone
      expect run.outbox.sends.any(
        send => send.update == shown.update
          and send.channel == shown.channel
          and send.at < shown.shown_at
      )
    }
  }

  for message in run.outbox.messages {
    :confirmed(receipt, heard_at) = message.status else continue
    expect run.network.handsets[message.update.phone].screen.has(receipt.shown)
    expect receipt.shown.shown_at < heard_at
  }

  // A real inbox can't hide a text, so none may land once it has expired, or after newer news is on
  // the screen.
  for text in run.outbox.sends.filter(send => send.channel == :text) {
    expect text.at + 1 < text.update.expires_at()
    screen = run.network.handsets[text.update.phone].screen
    expect not screen.any(it => text.update.is_older_than(it.update) and it.shown_at <= text.at + 1)
  }
}

type Step = Meddling
  where it is :pass_time(_)
    | :outage(_, _, _)
    | :end_outages
    | :limit(_)
    | :rules(_)
    | :text_everyone

test "whatever the lead does, phones show what was sent and receipts tell the truth" (
  steps: [Step; 8],
) {
  set_time_limit(120s)
  var week = Week(City { ..lagos, updates: lagos.updates.filter(it => it.phone % 6 == 0) }, 900)
  week.run_until(540)
  for step in steps {
    meddle(edit week, step)
    week.run_until(week.now + 10)
  }

  for run in week.runs { expect_honest(run) }
}

test "congestion really does land old pushes after new ones, and the phones drop them" {
  var week = Week(lagos, 480)
  week.start_outage(Carrier.all, :congestion, 1440)
  week.run_until(1440)
  expect week.console().network.drops.count(drop => drop.at < drop.update.expires_at()) > 5
  expect_honest(week.console())
}

// The proofs would allow a network that lost every receipt, or a run that ignored them.
test "if nothing is lost, all that phones show is confirmed in the end, however slowly" {
  awake = lagos.customers.map(it => Customer { ..it, diary: Diary.steady(:online) })
  var week = Week(City { ..lagos, customers: awake, loss_rate: 0.0 }, 600)
  week.start_outage(Carrier.all, :congestion, 900)
  week.run_until(1440 + 300)
  for run in week.runs {
    tally = Tally(run.outbox.messages)
    expect tally.of(:late) > 0
    expect tally.confirmed() == run.network.handsets.sum(it => it.screen.size)
  }
}

test "a text that's on the screen isn't confirmed while its receipt is held up" {
  var week = Week(City { ..lagos, loss_rate: 0.0 }, 600)
  week.run_until(600)
  id = week.console().outbox.messages
      .find_where(it => it.is_waiting() and not it.was_sent() and it.update.stage == :packed)
    else panic("something should be waiting")
  update = week.console().outbox.messages[id].update
  week.text_by_hand(id)
  week.run_until(601)
  week.start_outage(Carrier.all, :blackout, 300)
  week.run_until(900)
  expect week.console().network.handsets[update.phone].screen.any(it => it.update == update)
  expect week.console().outbox.messages[id].status is :replaced | :expired
  week.run_until(1440)
  expect week.console().outbox.messages[id].outcome() == :by_text
}

test "a blackout that outlasts the week lets no receipt through, even in the last minute" {
  sunday_evening = 6 * 1440 + 1080
  var week = sleepers([(0, :arriving, sunday_evening)], 6)
  week.run_until(sunday_evening + 1)
  expect week.console().network.handsets[0].screen.size == 1
  week.start_outage(Carrier.all, :blackout, 720)
  week.run_until(last_minute)
  expect week.console().outbox.messages[0].outcome() == :expired
}

test "the lead's texts are in time with two minutes left, and are refused with one" {
  minutes_left = each(1, 2)
  asleep = lagos.customers.map(it => Customer { ..it, diary: Diary.steady(:data_off) })
  var week = Week(City { ..lagos, customers: asleep, loss_rate: 0.0 }, 0)
  var asked = 0
  while week.now < 1440 {
    week.run_until(week.now + 1)
    week.set_daily_limit(6000)
    for id in 0..week.console().outbox.messages.size {
      message = week.console().outbox.messages[id]
      if message.is_waiting() and message.update.expires_at() == week.now + minutes_left {
        asked += 1
        week.text_by_hand(id)
      }
    }

    // The console itself gets no money, so every text is the lead's.
    week.set_daily_limit(0)
  }

  texts = if minutes_left == 1 { 0 } else { asked }
  expect asked > 50 and week.console().outbox.budget.total_spent() == 6 * texts

  // Some land in the very minute that their order moves on, which the console can't foresee.
  tally = Tally(week.console().outbox.messages)
  overtaken = week.console().outbox.sends.count(
    text => lagos.updates.any(it => it.order == text.update.order and it.created_at == text.at + 1)
  )
  expect (tally.of(:by_text), tally.of(:late)) == (texts - overtaken, overtaken)
  expect_honest(week.console())
}

test "on the page's starting budget, the console beats each simpler strategy" {
  set_time_limit(120s)
  var week = Week(City(each(1, 2, 3)), 600)
  week.run_until(last_minute)
  ours = week.console().outbox.messages
  expect Tally(ours).of(:waiting) == 0
  for rival in week.runs[1..] {
    expect Tally(ours).useful() > Tally(rival.outbox.messages).useful()
    expect urgent_tally(ours).useful() > urgent_tally(rival.outbox.messages).useful()
  }
}

// In week 1, the console used to text order 1584 on Sunday at 12:15, a minute before it expired.
test "every strategy is honest for a whole week" {
  set_time_limit(120s)
  var week = Week(lagos, 600)
  week.run_until(last_minute)
  for run in week.runs { expect_honest(run) }
}

fn has_data(update: Update, minutes_later: Int) -> Bool {
  lagos.customers[update.phone].diary.at(update.created_at + minutes_later) == :online
}

fn heard_at(message: Message) -> Int? {
  :confirmed(_, at) = message.status else return none
  at
}

test "if nothing is lost, news for a phone with data is confirmed in two minutes, all week" {
  set_time_limit(120s)
  var week = Week(City { ..lagos, loss_rate: 0.0 }, 600)
  week.run_until(last_minute)
  with_data =
    week.console().outbox.messages.filter(it => [0, 1, 2].all(later => has_data(it.update, later)))
  expect with_data.any(it => it.update.created_at > 6 * 1440 + 1200)
  for message in with_data { expect heard_at(message) == message.update.created_at + 2 }
}

fn expect_pushed_at_once(updates: [Update], run: Run) {
  prompt = run.outbox.sends.filter(it => it.channel == :push and it.at == it.update.created_at)
  pushed = Set.of(prompt.map(send => send.update))
  for update in updates { expect pushed.has(update) }
}

test "news for a phone that's online is pushed in the minute that it comes in, all week" {
  set_time_limit(120s)
  var week = Week(lagos, 600)
  week.run_until(last_minute)
  online = lagos.updates.filter(update => has_data(update, 0))
  expect online.any(update => update.created_at > 6 * 1440 + 1200)
  for run in week.runs { expect_pushed_at_once(online, run) }
}

// The city's own weeks have no news at night, or in Sunday's last hours.
test "news that comes in every minute of the week is pushed at once, and confirmed" {
  set_time_limit(120s)
  awake = lagos.customers.map(it => Customer { ..it, diary: Diary.steady(:online) })
  updates = List.filled_by(last_minute, i => Update {
    order: i,
    phone: i % 48,
    stage: :arriving,
    created_at: i + 1,
  })

  var week = Week(City { seed: 1, customers: awake, updates, loss_rate: 0.0 }, 600)
  week.run_until(last_minute)
  for run in week.runs {
    expect_pushed_at_once(updates, run)
    for message in run.outbox.messages[..updates.size - 2] {
      expect heard_at(message) == message.update.created_at + 2
    }
  }
}

test "Always sends nothing in the minute that it's set, and texts waiting news in the next" {
  (rule, delay) = each((TextingRule.always, 1), (TextingRule.if_unlikely, 5))
  var week = opening_week()
  sends = week.console().outbox.sends
  week.set_rules(rules_with(rule, [:on_the_way]))
  week.set_daily_limit(600)
  expect week.console().outbox.sends == sends
  week.run_until(tuesday_at_11 + 10)
  funkes = week.console().outbox.messages.last_where(it => it.update.order == 1118)
  expect funkes?.update.stage == :on_the_way and funkes?.texted_at == tuesday_at_11 + delay
}

test "with every stage set to Never, the only text is by hand, and the other strategies carry on" {
  set_time_limit(120s)
  var week = opening_week()
  week.start_outage(Carrier.all, :data_down, 180)
  var unchanged = copy week
  sent = week.console().outbox.sends.size
  week.set_rules(rules_with(:never_text, Stage.all))
  id = week.console().outbox.messages.find_last_where(it => it.update.order == 1118)
  week.text_by_hand(id else panic("Funke's order should be there"))
  week.run_until(last_minute)
  unchanged.run_until(last_minute)

  texts = week.console().outbox.sends[sent..].filter(it => it.channel == :text)
  expect texts.map(it => (it.update.order, it.at)) == [(1118, tuesday_at_11)]
  expect week.console().outbox.budget.total_spent() == 726 + 6
  for i in 1..4 {
    expect week.runs[i].outbox.sends == unchanged.runs[i].outbox.sends
    expect week.runs[i].outbox.messages == unchanged.runs[i].outbox.messages
  }
}
