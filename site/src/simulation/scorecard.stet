// The figures by which one way of running the week is set against another.
import ../rules/budget { text_price }
import ../rules/message { Message }
import ../rules/outbox { Outbox }
import ./tally { Tally, urgent_tally }

pub data Scorecard { all: Tally, urgent: Tally, spent: Int, wasted: Int, unannounced: Int }

pub fn Scorecard.new(outbox: Outbox) -> Scorecard {
  Scorecard {
    all: Tally(outbox.messages),
    urgent: urgent_tally(outbox.messages),
    spent: outbox.budget.total_spent(),
    wasted: wasted_cost(outbox.messages),
    unannounced: count_unannounced(outbox.messages),
  }
}

fn wasted_cost(messages: [Message]) -> Int {
  text_price
    * messages.count(it => it.texted_at is not none and it.outcome() is not :waiting | :by_text)
}

// Counts the delivered orders whose customers got no urgent news in time.
fn count_unannounced(messages: [Message]) -> Int {
  claim result == messages.count(
    it => it.update.stage == :delivered and not was_announced(it.update.order, messages)
  )

  var announced = Set<Size>()
  for i, message in messages {
    invariant every order: Size { announced.has(order) == was_announced(order, messages[..i]) }

    if message.update.stage.is_urgent() and message.outcome().is_useful {
      _ = announced.add(message.update.order)
    }
  }

  messages.count(it => it.update.stage == :delivered and not announced.has(it.update.order))
}

spec fn was_announced(order: Size, messages: [Message]) -> Bool {
  any it in messages {
    it.update.order == order
      and it.update.stage is :on_the_way | :arriving
      and it.outcome().is_useful
  }
}
