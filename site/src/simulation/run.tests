import ../city/city { Carrier }
import ../rules/outbox { Send }
import ./week { Week }

const tuesday = 1440

fn is_text_to(send: Send, carrier: Carrier, week: Week) -> Bool {
  send.channel == :text and week.city.customers[send.update.phone].carrier == carrier
}

test "a three-hour blackout costs at most five texts on each network" {
  var week = Week(City(1), each(600, 1800))
  week.run_until(tuesday + 660)
  week.start_outage(Carrier.all, :blackout, 180)
  week.run_until(tuesday + 839)
  during = week.console().outbox.sends.filter(send => send.at > tuesday + 660)
  for carrier in Carrier.all {
    expect 0 < during.count(send => is_text_to(send, carrier, week)) <= 5
  }
}
