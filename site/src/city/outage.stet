import ../rules/clock { Minute, last_minute }
import ../rules/update { Channel }
import ./city { Carrier }
import ./routine { PhoneState }

pub table Fault | label: Str   | effect: Str {
  data_down     | "Data down"  | "Pushes stop, but texts still get through."
  blackout      | "Blackout"   | "Nothing gets through, and a text is wasted money."
  congestion    | "Congestion" | "Pushes and receipts crawl, and land out of order."
}

// It's in force from the minute `from`, up to but not including `until`.
pub data Outage {
  carriers: List<Carrier>,
  fault: Fault,
  from: Minute,
  until: Int,
  was_ended_early: Bool = false,
}

pub fn Outage.covers(self, minute: Int) -> Bool { @from <= minute < @until }

pub fn Outage.minutes(self) -> Int { @until - @from }

// The lead acts once a minute's messages have landed. So an outage misses those of the minute in
// which she starts it, and has already stopped those of the minute in which she ends it.
pub fn Outage.as_it_ran(self) -> Outage {
  require @from < last_minute

  until = if @was_ended_early { @until + 1 } else { @until }
  Outage { carriers: @carriers, fault: @fault, from: @from + 1, until }
}

pub fn Outage.title(self) -> Text {
  if @carriers.size == Carrier.all.size { return "{@fault.label} on all networks" }
  "{@fault.label} on {@carriers.map(carrier => carrier.label).join(", ")}"
}

pub fn faults_on(carrier: Carrier, outages: [Outage], now: Minute) -> List<Fault> {
  Fault.all.filter(
    fault => outages.any(it => it.fault == fault and it.covers(now) and it.carriers.has(carrier))
  )
}

// What can reach one phone in one minute.
pub data Link { has_signal: Bool, has_data: Bool, is_congested: Bool }

pub fn Link.new(state: PhoneState, faults: [Fault]) -> Link {
  has_signal = state != :dead and not faults.has(:blackout)
  Link {
    has_signal,
    has_data: has_signal and state == :online and not faults.has(:data_down),
    is_congested: faults.has(:congestion),
  }
}

pub fn Link.carries(self, channel: Channel) -> Bool {
  if channel == :text { @has_signal } else { @has_data }
}
