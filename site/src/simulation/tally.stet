// Adds up what became of messages, for every figure and chart on the page.
import ../rules/message { Message, Outcome }

pub type Tally { counts: List<Size> }
  claim @counts.size == Outcome.all.size

pub fn Tally.new(messages: [Message]) -> Tally {
  claim every outcome: Outcome {
    result.of(outcome) == messages.count(it => it.outcome() == outcome)
  }

  claim result.useful() == messages.count(it => it.outcome().is_useful)
  claim result.confirmed() == messages.count(it => it.status is :confirmed(_, _))
  claim result.settled() == messages.count(it => it.status != :waiting)
  claim result.total() == messages.size

  Tally { counts: Outcome.all.map(outcome => messages.count(it => it.outcome() == outcome)) }
}

pub fn Tally.of(self, outcome: Outcome) -> Size { @counts[Int(outcome)] }

pub fn Tally.total(self) -> Int { @settled() + @of(:waiting) }

pub fn Tally.useful(self) -> Int { @of(:by_push) + @of(:by_text) }

pub fn Tally.confirmed(self) -> Int { @useful() + @of(:late) }

pub fn Tally.settled(self) -> Int { @confirmed() + @of(:replaced) + @of(:expired) }

// A message that's still waiting counts neither way. This rounds down, so that it can't flatter.
pub fn Tally.percent_useful(self) -> Int? {
  claim (result == 100) == (@useful() > 0 and @of(:late) + @of(:replaced) + @of(:expired) == 0)
  claim (result is none) == (@settled() == 0)
  claim if result is some(percent) {
    percent * @settled() <= 100 * @useful() < (percent + 1) * @settled()
  }

  if @settled() == 0 { none } else { @useful() * 100 / @settled() }
}

// `messages` have to be in order of time, as an outbox's are.
pub fn created_between(messages: [Message], from: Int, until: Int) -> [Message] {
  first = messages.partition_point(it => it.update.created_at < from)
  messages[first..messages.partition_point(it => it.update.created_at < until)]
}

pub fn urgent_tally(messages: [Message]) -> Tally {
  Tally(messages.filter(it => it.update.stage.is_urgent()))
}

pub fn count_without_receipt(messages: [Message]) -> Int {
  messages.count(it => it.was_sent() and it.status is not :confirmed(_, _))
}
