// What the console knows about one update. It can't see a phone's screen, only its receipts.
import ./clock { Minute }
import ./handset { Receipt }
import ./update { Update }

pub type Status = waiting | replaced | expired | confirmed(receipt: Receipt, heard_at: Minute)

pub data Message {
  update: Update,
  status: Status = :waiting,
  pushed_at: Minute? = none,
  texted_at: Minute? = none,
  replaced_at: Minute? = none,
}

pub table Outcome | label: Str         | is_useful: Bool {
  by_push         | "In time by push"  | true
  by_text         | "In time by text"  | true
  late            | "Arrived outdated" | false
  replaced        | "Replaced"         | false
  expired         | "Expired"          | false
  waiting         | "Waiting"          | false
}

pub fn Message.is_waiting(self) -> Bool { @status is :waiting }

pub fn Message.was_sent(self) -> Bool { @pushed_at is not none or @texted_at is not none }

pub fn Message.is_textable(self, now: Minute) -> Bool {
  @texted_at is none and @update.has_time_for_text(now)
}

// An update was useful if its receipt says that it was shown before a newer one replaced it. A
// phone shows nothing that has expired, so that needs no test here.
pub fn Message.outcome(self) -> Outcome {
  claim (result.is_useful or result == :late) == (@status is :confirmed(_, _))
  claim (result == :waiting) == (@status == :waiting)
  claim (result == :replaced) == (@status == :replaced)
  claim (result == :expired) == (@status == :expired)
  claim if @status is :confirmed(receipt, _) {
    result.is_useful == (@replaced_at is not some(at) or receipt.shown.shown_at < at)
      and (result == :by_text) == (result.is_useful and receipt.shown.channel == :text)
      and (result == :by_push) == (result.is_useful and receipt.shown.channel == :push)
  }

  match @status {
    :waiting => :waiting
    :replaced => :replaced
    :expired => :expired
    :confirmed(receipt, _) if @replaced_at is some(at) and at <= receipt.shown.shown_at => :late
    :confirmed(receipt, _) => if receipt.shown.channel == :text { :by_text } else { :by_push }
  }
}

// How many minutes the customer waited to see the update, if a receipt has said.
pub fn Message.delay(self) -> Int? {
  :confirmed(receipt, _) = @status else return none
  receipt.shown.shown_at - @update.created_at
}
