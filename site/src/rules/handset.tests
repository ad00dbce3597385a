import ./update { Stage }

fn news(stage: Stage, order: Size = 1) -> Update {
  Update { order, phone: 0, stage, created_at: 600 }
}

test "a slow push that lands after a newer text is dropped" {
  var handset = Handset()
  expect handset.receive(news(:on_the_way), :text, 601) is not none
  expect handset.receive(news(:packed), :push, 602) is none
  expect handset.screen.map(it => it.update.stage) == [:on_the_way]
}

test "one order's progress doesn't hide another's" {
  var handset = Handset()
  _ = handset.receive(news(:delivered), :push, 601)
  _ = handset.receive(news(:accepted, order: 2), :push, 602)
  expect handset.screen.size == 2
}

test "a repeat is shown once, and gets the first receipt again" {
  var handset = Handset()
  first = handset.receive(news(:packed), :text, 601)
  expect handset.receive(news(:packed), :push, 630) == first
  expect handset.screen.size == 1
}

test "an update is shown in its last minute, and not in the next" {
  var in_time = Handset(), too_late = Handset()
  expect in_time.receive(news(:arriving), :push, 624) is not none
  expect too_late.receive(news(:arriving), :push, 625) is none
}
