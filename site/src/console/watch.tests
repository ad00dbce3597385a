// Three Glo phones were online at 10:00 on Monday, and an MTN one wasn't.
fn after_monday() -> Watch {
  var watch = Watch([:glo, :glo, :glo, :mtn])
  watch.observe([true, true, true, false], 600)
  watch
}

test "a network is quiet only if its phones are usually online by now" {
  var watch = after_monday()
  watch.observe([false, false, false, false], 1440 + 599)
  watch.observe([false, false, false, false], 1440 + 600)
  expect watch.is_quiet(:glo, 1440 + 600)
  expect not watch.is_quiet(:glo, 1440 + 599) and not watch.is_quiet(:mtn, 1440 + 600)
}

test "one check-in shows that its own network is up" {
  var heard = after_monday(), unheard = after_monday()
  heard.observe([false, true, false, false], 1440 + 600)
  unheard.observe([false, false, false, true], 1440 + 600)
  expect not heard.is_quiet(:glo, 1440 + 600) and unheard.is_quiet(:glo, 1440 + 600)
}

test "one missing phone keeps a network quiet, but doesn't make it so" {
  var watch = after_monday()
  for minute in [601, 603] { watch.observe([true, false, false, false], minute) }
  for minute in 600..=603 { watch.observe([false; 4], 1440 + minute) }
  expect [600, 601, 602, 603].map(it => watch.is_quiet(:glo, 1440 + it))
    == [true, true, false, false]
}
