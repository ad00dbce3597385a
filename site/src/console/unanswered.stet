// The hold-back for a whole network. One that has left too many texts unanswered is not answering,
// and the console pays for nothing more there but an hourly trial. unreachable.stet has the
// hold-back for one phone.
import ../city/city { Carrier }
import ../rules/clock { Minute, hour }

// After this many texts a network is not answering, and its trials are `trial_gap` minutes apart.
pub const unanswered_limit = 3
pub const trial_gap = hour

// `texts` have gone to a network in the minutes after it was last heard from.
pub data NetworkRecord { heard_at: Minute = 0, texts: Size = 0, last_text_at: Minute = 0 }

// Each strategy has its own, since it gets its own receipts. `carriers` has each phone's network.
pub type UnansweredTexts { pub readonly carriers: List<Carrier>, by_carrier: List<NetworkRecord> }
  claim @by_carrier.size == Carrier.all.size
  claim every method { @carriers == old @carriers }

pub fn UnansweredTexts.new(take carriers: List<Carrier>) -> UnansweredTexts {
  UnansweredTexts { carriers, by_carrier: List.filled(Carrier.all.size, NetworkRecord {}) }
}

pub fn UnansweredTexts.of(self, carrier: Carrier) -> NetworkRecord { @by_carrier[Int(carrier)] }

pub fn UnansweredTexts.hear_from(edit self, phone: Size, now: Minute) {
  edit record = @by_carrier[Int(@carriers[phone])]
  record.heard_at = now
  record.texts = 0
}

pub fn UnansweredTexts.note_text(edit self, phone: Size, now: Minute) {
  edit record = @by_carrier[Int(@carriers[phone])]
  record.last_text_at = now
  if now > record.heard_at { record.texts += 1 }
}

// This is none if the network may be texted now, because it's answering or its trial is due.
pub fn UnansweredTexts.next_trial(self, carrier: Carrier, now: Minute) -> Int? {
  record = @of(carrier)
  trial_at = record.last_text_at + trial_gap
  if record.texts >= unanswered_limit and now < trial_at { trial_at } else { none }
}
