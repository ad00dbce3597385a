// Counts the texts that a network hasn't answered, so that the console can stop paying for more.
import ../city/city { Carrier }
import ../rules/clock { Minute, hour }

// After this many texts a network is not answering, and its trials are `trial_gap` minutes apart.
pub const unanswered_limit = 3
pub const trial_gap = hour

// `texts` have gone to a network in the minutes after it was last heard from.
pub data Silence { heard_at: Minute = 0, texts: Size = 0, last_text_at: Minute = 0 }

// Each strategy has its own, since it gets its own receipts. `carriers` has each phone's network.
pub type Silences { pub readonly carriers: List<Carrier>, by_carrier: List<Silence> }
  claim @by_carrier.size == Carrier.all.size
  claim every method { @carriers == old @carriers }

pub fn Silences.new(take carriers: List<Carrier>) -> Silences {
  Silences { carriers, by_carrier: List.filled(Carrier.all.size, Silence {}) }
}

pub fn Silences.of(self, carrier: Carrier) -> Silence { @by_carrier[Int(carrier)] }

pub fn Silences.hear_from(edit self, phone: Size, now: Minute) {
  edit silence = @by_carrier[Int(@carriers[phone])]
  silence.heard_at = now
  silence.texts = 0
}

pub fn Silences.note_text(edit self, phone: Size, now: Minute) {
  edit silence = @by_carrier[Int(@carriers[phone])]
  silence.last_text_at = now
  if now > silence.heard_at { silence.texts += 1 }
}

// The time of the next trial, or none if the network may be texted now.
pub fn Silences.held_until(self, carrier: Carrier, now: Minute) -> Int? {
  silence = @of(carrier)
  trial_at = silence.last_text_at + trial_gap
  if silence.texts >= unanswered_limit and now < trial_at { trial_at } else { none }
}
