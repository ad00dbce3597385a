import ./helpers { receipt_for }
import ./update { Stage }

fn news(stage: Stage, at: Minute = 600, order: Size = 1) -> Update {
  Update { order, phone: 0, stage, created_at: at }
}

test "a newer update replaces its own order's, which can then no longer be sent" {
  var outbox = Outbox(60)
  outbox.add(news(:accepted))
  outbox.add(news(:accepted, order: 2))
  outbox.add(news(:packed, at: 620))
  expect outbox.messages.map(it => it.outcome()) == [:replaced, :waiting, :waiting]
  expect outbox.send(0, :push, 620) is none
}

test "an expired message is refused, and costs nothing, even before it has been swept" {
  var outbox = Outbox(60)
  outbox.add(news(:arriving))
  outbox.expire(624)
  expect outbox.send(0, :push, 624) is not none
  expect outbox.send(0, :text, 625) is none
  expect outbox.budget.days[0].spent == 0
  outbox.expire(625)
  expect outbox.messages[0].outcome() == :expired
}

test "a text is refused, and costs nothing, if it would land as its update expires" {
  var outbox = Outbox(60)
  for order in 0..2 { outbox.add(news(:arriving, order: order)) }
  expect outbox.send(0, :text, 623) is not none
  expect outbox.send(1, :text, 624) is none
  expect outbox.budget.days[0].spent == 6
}

test "a message is texted once, and midnight brings a new allowance" {
  var outbox = Outbox(12)
  for order in 0..3 { outbox.add(news(:packed, at: 1430, order: order)) }
  expect outbox.send(0, :text, 1438) is not none
  expect outbox.send(0, :text, 1438) is none
  expect outbox.send(1, :text, 1439) is not none
  expect outbox.send(2, :text, 1439) is none
  expect outbox.send(2, :text, 1440) is not none
}

test "sending confirms nothing, and a receipt confirms only its own message" {
  var outbox = Outbox(60)
  for order in 0..2 {
    outbox.add(news(:packed, order: order))
    _ = outbox.send(order, :text, 600)
  }

  expect outbox.confirm(receipt_for(news(:packed, order: 0), :text, 601), 604)
  expect outbox.messages.map(it => it.outcome()) == [:by_text, :waiting]
  expect outbox.messages[0].delay() == 1
}

test "a slow receipt is judged by when the update was shown" {
  shown_at = each(619, 620)
  var outbox = Outbox(60)
  outbox.add(news(:accepted))
  _ = outbox.send(0, :push, 600)
  outbox.add(news(:packed, at: 620))
  expect outbox.confirm(receipt_for(news(:accepted), :push, shown_at), 900)
  expect outbox.messages[0].outcome() == if shown_at == 619 { :by_push } else { :late }
}

test "a confirmed message is left alone by a second receipt, newer news and its expiry" {
  var outbox = Outbox(60)
  outbox.add(news(:accepted))
  _ = outbox.send(0, :text, 600)
  _ = outbox.send(0, :push, 600)
  receipt = receipt_for(news(:accepted), :text, 601)
  expect outbox.confirm(receipt, 602)
  expect not outbox.confirm(receipt_for(news(:accepted), :push, 603), 604)
  outbox.add(news(:packed, at: 620))
  outbox.expire(900)
  expect outbox.messages[0] == Message {
    update: news(:accepted),
    status: :confirmed(receipt, 602),
    pushed_at: 600,
    texted_at: 600,
  }
}

test "a receipt confirms nothing unless a send on record could have earned it" {
  (channel, shown_at, heard_at) = each(
    (Channel.text, 10, 610),   // It was shown before it existed, and was never texted.
    (Channel.text, 606, 610),  // It was never texted.
    (Channel.push, 605, 610),  // It was shown as it left.
    (Channel.push, 610, 610),  // It was heard of as it was shown.
  )
  var outbox = Outbox(60)
  for order in 0..2 { outbox.add(news(:packed, order: order)) }
  _ = outbox.send(0, :push, 605)
  _ = outbox.send(1, :text, 605)
  expect not outbox.confirm(receipt_for(news(:packed, order: 0), channel, shown_at), heard_at)
  expect outbox.messages.all(it => it.is_waiting())
}
