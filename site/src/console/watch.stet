// All that the console has learned by listening. The app checks in each minute that it has data,
// and nobody tells the console why a phone is offline, or that there's an outage.
import ../city/city { Carrier }
import ../rules/clock { Minute }
import ../rules/update { Update }
import ./habit { Forecast, Spells }

pub type Watch {
  pub readonly carriers: List<Carrier>,
  pub readonly online: List<Spells>,
  quiet: List<Spells>,
}

// `carriers` has each phone's network.
pub fn Watch.new(take carriers: List<Carrier>) -> Watch {
  Watch {
    online: List.filled(carriers.size, Spells()),
    quiet: List.filled(Carrier.all.size, Spells()),
    carriers,
  }
}

pub fn Watch.observe(edit self, has_checked_in: [Bool], now: Minute) {
  var is_heard = List.filled(Carrier.all.size, false)
  for phone, carrier in @carriers {
    if has_checked_in[phone] {
      @online[phone].note(now)
      is_heard[Int(carrier)] = true
    }
  }

  for carrier in Carrier.all {
    if not is_heard[Int(carrier)] and @counts_as_quiet(carrier, now) {
      @quiet[Int(carrier)].note(now)
    }
  }
}

// Whether a network with no check-in this minute is quiet. It takes two missing phones to make it
// so, but only one to keep it so.
fn Watch.counts_as_quiet(self, carrier: Carrier, now: Minute) -> Bool {
  was_quiet = now > 0 and @is_quiet(carrier, now - 1)
  @usually_online(carrier, now) >= if was_quiet { 1 } else { 2 }
}

pub fn Watch.is_online(self, phone: Size, now: Minute) -> Bool { @online[phone].has(now) }

pub fn Watch.is_quiet(self, carrier: Carrier, now: Minute) -> Bool { @quiet[Int(carrier)].has(now) }

// Forecasts whether the update's phone will wake before it expires.
pub fn Watch.forecast(self, update: Update, now: Minute) -> Forecast {
  require now < update.expires_at()

  @forecast_phone(update.phone, now, update.expires_at() - now)
}

fn Watch.forecast_phone(self, phone: Size, now: Minute, minutes: Size) -> Forecast {
  habit.forecast(@online[phone], @quiet[Int(@carriers[phone])], now, minutes)
}

fn Watch.usually_online(self, carrier: Carrier, now: Minute) -> Int {
  var count = 0
  for phone, its_carrier in @carriers {
    if its_carrier == carrier and @forecast_phone(phone, now, 1).is_likely() { count += 1 }
  }

  count
}
