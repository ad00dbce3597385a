import ../city/city { Carrier, Customer }
import ../city/outage { Fault }
import ../rules/outbox { Send }
import ../rules/update { Stage }
import ./week { Week }

const lagos = City(1)
const tuesday = 1440

fn is_text_to(send: Send, carrier: Carrier, week: Week) -> Bool {
  send.channel == :text and week.city.customers[send.update.phone].carrier == carrier
}

test "a three-hour blackout costs at most five texts on each network" {
  var week = Week(lagos, each(600, 1800))
  week.run_until(tuesday + 660)
  week.start_outage(Carrier.all, :blackout, 180)
  week.run_until(tuesday + 839)
  during = week.console().outbox.sends.filter(send => send.at > tuesday + 660)
  for carrier in Carrier.all {
    expect 0 < during.count(send => is_text_to(send, carrier, week)) <= 5
  }
}

// Eight phones on two networks, with news every three minutes from 08:00 on Tuesday.
fn busy_tuesday(daily_limit: Size) -> Week {
  customers = lagos.customers[..8].map(it => Customer { ..it, carrier: Carrier.all[it.phone % 2] })
  updates = List.filled_by(300, i => Update {
    order: i,
    phone: i % 8,
    stage: Stage.all[i % 5],
    created_at: tuesday + 480 + 3 * i,
  })

  var week = Week(City { ..lagos, customers, updates }, daily_limit)
  week.run_until(tuesday + 480)
  week
}

// A slow model, from the raw records. It's none if the network is answering after those sends.
fn model_trial(week: Week, carrier: Carrier, sends: [Send]) -> Int? {
  var heard_at = -1
  for customer in week.city.customers.filter(it => it.carrier == carrier) {
    for spell in week.watch.online[customer.phone].all { heard_at = max(heard_at, spell.until - 1) }
  }

  for message in week.console().outbox.messages {
    :confirmed(_, at) = message.status else continue
    if week.city.customers[message.update.phone].carrier == carrier { heard_at = max(heard_at, at) }
  }

  times =
    sends.filter(send => is_text_to(send, carrier, week) and send.at > heard_at).map(it => it.at)
  if times.size < 3 { none } else { (try times.max()) + 60 }
}

fn expect_a_thrifty_minute(edit week: Week) {
  week.run_until(week.now + 1)
  sends = week.console().outbox.sends
  for i, send in sends {
    if send.at == week.now and send.channel == :text {
      carrier = week.city.customers[send.update.phone].carrier
      expect model_trial(week, carrier, sends[..i]) is not some(trial) or trial <= week.now
    }
  }
}

type Meddling = outage(Fault, is_everywhere: Bool) | end_outages | text_by_hand(u8)
type Pause = Int where 0 <= it <= 130

test "whatever the lead does, a network that isn't answering gets a text an hour at most" (
  steps: [(Meddling, Pause); 5],
  is_rich: Bool,
) {
  set_time_limit(120s)
  var week = busy_tuesday(if is_rich { 6000 } else { 1200 })
  for (meddling, pause) in steps {
    match meddling {
      :outage(fault, is_everywhere) =>
        week.start_outage(if is_everywhere { Carrier.all } else { [:mtn] }, fault, 180)
      :end_outages => for index in 0..week.outages.size { week.end_outage(index) }
      :text_by_hand(phone) => for id in week.console().outbox.waiting_for(phone % 8) {
        week.text_by_hand(id)
      }
    }

    for _ in 0..pause { expect_a_thrifty_minute(edit week) }
  }
}
