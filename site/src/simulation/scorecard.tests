import ../rules/helpers as rules_helpers { confirmed }
import ../rules/update { Stage, Update }
import ./helpers { opening_week }

fn news(order: Size, stage: Stage) -> Message {
  Message { update: Update { order, phone: 0, stage, created_at: 10 } }
}

const texted = Message { ..news(1, :packed), texted_at: 19 }

test wasted_cost {
  [texted]                                  => 0
  [confirmed(texted, :text)]                => 0
  [Message { ..news(1, :packed), status: :expired }] => 0
  [confirmed(texted, :push)]                => 6
  [confirmed(Message { ..texted, replaced_at: 20 }, :text)] => 6
  [Message { ..texted, status: :replaced }] => 6
  [Message { ..texted, status: :expired }]  => 6
}

test "an order is announced by either urgent update, if that's its own and in time" {
  delivered = news(1, :delivered)
  late = confirmed(Message { ..news(1, :arriving), replaced_at: 15 }, :text)
  expect count_unannounced([news(1, :arriving)]) == 0
  expect count_unannounced([confirmed(news(1, :on_the_way), :push), late, delivered]) == 0
  expect count_unannounced([confirmed(news(1, :arriving), :text), delivered]) == 0
  expect count_unannounced([late, delivered]) == 1
  expect count_unannounced([confirmed(news(2, :arriving), :text), delivered]) == 1
  expect count_unannounced([confirmed(news(1, :packed), :push), confirmed(delivered, :push)]) == 1
}

test "the scorecard sums up the week as it stands when the page opens" {
  card = Scorecard(opening_week().console().outbox)
  expect card.all.percent_useful() == 58 and card.urgent.percent_useful() == 78
  expect (card.spent, card.wasted, card.unannounced) == (726, 108, 10)
}
