import ../city/city { Carrier, Customer }
import ../city/routine { Diary }
import ../console/helpers as console_helpers { rules_with }
import ../rules/clock { time_text }
import ../rules/outbox { Send }
import ../rules/update { Stage }
import ./helpers { lagos, opening_week }
import ./meddling { Meddling, meddle }
import ./week { Week }

const tuesday = 1440
const noon = tuesday + 720

fn is_text_on(send: Send, carrier: Carrier, week: Week) -> Bool {
  send.channel == :text and week.city.customers[send.update.phone].carrier == carrier
}

test "a three-hour blackout costs at most five texts on each network" {
  var week = opening_week(daily_limit: each(600, 1800))
  week.start_outage(Carrier.all, :blackout, 180)
  week.run_until(tuesday + 839)
  during = week.console().outbox.sends.filter(send => send.at > tuesday + 660)
  for carrier in Carrier.all {
    expect 0 < during.count(send => is_text_on(send, carrier, week)) <= 5
  }
}

// Phones 0 to 6 are on Glo, and 7 is on MTN. Glo's 5 and 6 were online all Monday, and last check
// in at noon on Tuesday. The others never have data, and the `dead` ones have no signal either.
// `news` has each update's phone, stage and minutes after noon. Nothing is lost on the way.
fn quiet_glo(news: [(Size, Stage, Int)], dead: [Size]) -> Week {
  customers = lagos.customers[..8].map(it => {
    var diary = Diary.steady(if dead.has(it.phone) { :dead } else { :data_off })
    if it.phone is 5 | 6 { diary.mark(:online, 0, noon + 5) }
    Customer { ..it, carrier: if it.phone == 7 { :mtn } else { :glo }, diary }
  })

  updates = news.map(((phone, stage, after)) => Update {
    order: phone,
    phone,
    stage,
    created_at: noon + after,
  })

  var week = Week(City { seed: 1, customers, updates, loss_rate: 0.0 }, 6000)
  week.run_until(noon)
  week.start_outage([:glo], :data_down, 600)
  week
}

// Each text's phone and time.
fn texts(run: Run) -> List<Text> {
  run.outbox.sends
    .filter(it => it.channel == :text)
    .map(it => "{it.update.phone} at {time_text(it.at)}")
}

fn next_trial(week: Week) -> Text? {
  week.console().unanswered.next_trial(:glo, week.now).map(at => time_text(at))
}

const four_updates: List<(Size, Stage, Int)> = [
  (0, :on_the_way, 2), (1, :on_the_way, 8), (2, :on_the_way, 9), (3, :packed, 20),
]

const first_three: List<Text> = ["0 at 12:02", "1 at 12:08", "2 at 12:09"]

test "three unanswered texts hold back a fourth, but only the console's and only on that network" {
  var week = quiet_glo(four_updates + [(7, :on_the_way, 21)], dead: [0, 1, 2])
  week.run_until(noon + 68)
  expect week.watch.is_quiet(:glo, week.now)
  expect texts(week.console()) == first_three + ["7 at 12:21"] and next_trial(week) == "13:09"
  expect texts(week.runs[Int(Strategy.eager)]) == first_three + ["3 at 12:20", "7 at 12:21"]
}

test "the trial goes to the most urgent news alone, and with no receipt the next is an hour later" {
  var week = quiet_glo(four_updates + [(4, :arriving, 60)], dead: [0, 1, 2, 4])
  week.run_until(noon + 128)
  expect texts(week.console()) == first_three + ["4 at 13:09"] and next_trial(week) == "14:09"
  week.run_until(noon + 129)
  expect texts(week.console()) == first_three + ["4 at 13:09", "3 at 14:09"]
}

test "texts resume in the minute of the trial's receipt" {
  var week = quiet_glo(four_updates + [(4, :arriving, 60)], dead: [0, 1, 2])
  week.run_until(noon + 71)
  expect texts(week.console()) == first_three + ["4 at 13:09", "3 at 13:11"]
}

test "a text by hand is sent and billed, and puts off the next trial" {
  var week = quiet_glo(four_updates, dead: [0, 1, 2, 3])
  week.run_until(noon + 40)
  week.text_by_hand(3)
  expect texts(week.console()) == first_three + ["3 at 12:40"] and next_trial(week) == "13:40"
  expect week.console().outbox.budget.days[1].spent == 24
}

test "of five updates at once, the three most urgent are texted, and the rest on a receipt" {
  var week = quiet_glo(
    [
      (0, :packed, 2), (1, :on_the_way, 2), (2, :accepted, 2), (3, :arriving, 2),
      (4, :on_the_way, 2),
    ],
    dead: [],
  )
  week.run_until(noon + 4)
  expect texts(week.console())
    == ["3 at 12:02", "1 at 12:02", "4 at 12:02", "0 at 12:04", "2 at 12:04"]
}

test "texts in the minute that a network was heard from don't count against it" {
  var week =
    quiet_glo(List.filled_by(5, i => (Size(i), Stage.on_the_way, i / 4)), dead: [0, 1, 2, 3, 4])
  week.run_until(noon + 1)
  expect texts(week.console())
    == ["0 at 12:00", "1 at 12:00", "2 at 12:00", "3 at 12:00", "4 at 12:01"]
}

test "a trial doesn't spend the reserve, and waits for news that may" {
  var week = quiet_glo(four_updates + [(4, :arriving, 80)], dead: [0, 1, 2, 3, 4])
  week.run_until(noon + 20)
  week.set_daily_limit(24)
  week.run_until(noon + 80)
  expect texts(week.console()) == first_three + ["4 at 13:20"]
}

test "a stage that's set to Never gets no text on a quiet network, not even a trial" {
  var week = quiet_glo(four_updates + [(4, :arriving, 60)], dead: [0, 1, 2])
  week.set_rules(rules_with(:never_text, [:arriving]))
  week.run_until(noon + 128)
  expect week.watch.is_quiet(:glo, week.now)
  expect texts(week.console()) == first_three + ["3 at 13:09"]
}

// Eight phones on two networks, with news every three minutes from 08:00 on Tuesday.
fn busy_tuesday(daily_limit: Size) -> Week {
  customers = lagos.customers[..8].map(it => Customer { ..it, carrier: Carrier.all[it.phone % 2] })
  updates = List.filled_by(300, i => Update {
    order: i,
    phone: i % 8,
    stage: Stage.all[i % 5],
    created_at: tuesday + 480 + 3 * i,
  })

  var week = Week(City { ..lagos, customers, updates }, daily_limit)
  week.run_until(tuesday + 480)
  week
}

// A slow model, from the raw records. It's none if the network is answering after those sends.
fn model_trial(week: Week, carrier: Carrier, sends: [Send]) -> Int? {
  var heard_at = -1
  for customer in week.city.customers.filter(it => it.carrier == carrier) {
    for spell in week.watch.online[customer.phone].all { heard_at = max(heard_at, spell.until - 1) }
  }

  for message in week.console().outbox.messages {
    :confirmed(_, at) = message.status else continue
    if week.city.customers[message.update.phone].carrier == carrier { heard_at = max(heard_at, at) }
  }

  times =
    sends.filter(send => is_text_on(send, carrier, week) and send.at > heard_at).map(it => it.at)
  if times.size < 3 { none } else { (try times.max()) + 60 }
}

fn expect_a_thrifty_minute(edit week: Week) {
  week.run_until(week.now + 1)
  sends = week.console().outbox.sends
  for i, send in sends {
    if send.at == week.now and send.channel == :text {
      expect week.rules.of(send.update.stage) != :never_text
      carrier = week.city.customers[send.update.phone].carrier
      expect model_trial(week, carrier, sends[..i]) is not some(trial) or trial <= week.now
    }
  }

  // Nor is a network held back for any longer than the model says.
  for carrier in Carrier.all[..2] {
    held = week.console().unanswered.next_trial(carrier, week.now)
    trial = model_trial(week, carrier, sends)
    expect held == if trial is some(at) and at > week.now { trial } else { none }
  }
}

// The test passes the time itself, to look at every minute. It books nothing, since it takes each
// text that goes as the clock moves for the console's own.
type Step = Meddling where it is :long_outage(_, _) | :end_outages | :text_phone(_) | :rules(_)
type Pause = Int where 0 <= it <= 130

test "whatever the lead does, a network that isn't answering gets a text an hour at most" (
  steps: [(Step, Pause); 5],
  is_rich: Bool,
) {
  set_time_limit(120s)
  var week = busy_tuesday(if is_rich { 6000 } else { 1200 })
  for (step, pause) in steps {
    meddle(edit week, step)
    for _ in 0..pause { expect_a_thrifty_minute(edit week) }
  }
}
