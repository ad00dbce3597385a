import ../rules/update { Stage, Update }

const sleeper = Facts {
  is_online: false,
  is_network_quiet: false,
  is_phone_unreachable: false,
  next_trial: none,
  forecast: Forecast { minutes: 90, days_online: 1, days: 4 },
  texts_left: 10,
  reserve: 9,
  rule: :if_unlikely,
}

const regular = Facts { ..sleeper, forecast: Forecast { minutes: 90, days_online: 3, days: 4 } }

fn news(stage: Stage) -> Message {
  Message { update: Update { order: 1, phone: 0, stage, created_at: 600 } }
}

fn learned(facts: Facts) -> Decision { Strategy.learned.decide(news(:on_the_way), facts, 600) }

test "the console waits for a phone that usually wakes, unless its network is quiet" {
  expect learned(sleeper) == :text
  expect learned(regular) == :await_phone
  expect learned(Facts { ..regular, is_network_quiet: true }) == :text
}

test "the console keeps its money when it's short, or the phone is unreachable" {
  expect learned(Facts { ..sleeper, reserve: 10 }) == :save_budget
  expect learned(Facts { ..sleeper, texts_left: 0 }) == :out_of_budget
  expect learned(Facts { ..sleeper, is_phone_unreachable: true }) == :phone_unreachable
}

test "only a text that the console could pay for waits for a trial" {
  held = Facts { ..sleeper, next_trial: 640 }
  expect learned(held) == :await_trial
  expect learned(Facts { ..held, is_phone_unreachable: true }) == :await_trial
  expect learned(Facts { ..held, reserve: 10 }) == :save_budget
  expect learned(Facts { ..held, texts_left: 0 }) == :out_of_budget
  expect learned(Facts { ..regular, next_trial: 640 }) == :await_phone
  expect Strategy.all.map(it => it.decide(news(:arriving), held, 600))
    == [:await_trial, :text, :text, :await_phone]
}

test "a push with no receipt is tried again after five minutes, by text if it's urgent" {
  awake = Facts { ..sleeper, is_online: true }
  small = Message { ..news(:packed), pushed_at: 600 }
  urgent = Message { ..news(:arriving), pushed_at: 600 }
  expect Strategy.learned.decide(small, awake, 604) == :await_receipt
  expect Strategy.learned.decide(small, awake, 605) == :push
  expect Strategy.learned.decide(urgent, awake, 605) == :text
}

test "the other strategies ignore habits" {
  expect Strategy.all.map(it => it.decide(news(:arriving), regular, 600))
    == [:await_phone, :text, :text, :await_phone]
  expect Strategy.all.map(it => it.decide(news(:packed), sleeper, 600))
    == [:text, :await_phone, :text, :await_phone]
}

test "in an update's last minute, a stuck push is pushed again, and a sleeper isn't texted" {
  stuck = Message { ..news(:arriving), pushed_at: 600 }
  awake = Facts { ..sleeper, is_online: true }
  expect [623, 624].map(now => Strategy.learned.decide(stuck, awake, now)) == [:text, :push]
  expect [623, 624].map(now => Strategy.learned.decide(news(:arriving), sleeper, now))
    == [:text, :too_late]
}

test "Always ignores the forecast, but not the money, the hold-backs or the last minute" {
  keen = Facts { ..regular, rule: :always }
  expect learned(keen) == :text
  expect learned(Facts { ..keen, reserve: 10 }) == :save_budget
  expect learned(Facts { ..keen, texts_left: 0 }) == :out_of_budget
  expect learned(Facts { ..keen, is_phone_unreachable: true }) == :phone_unreachable
  expect learned(Facts { ..keen, next_trial: 640 }) == :await_trial
  expect Strategy.learned.decide(news(:arriving), keen, 624) == :too_late
  expect learned(Facts { ..keen, is_online: true }) == :push
}

test "Never is the reason whatever else holds, and a stuck push is only pushed again" {
  barred = Facts { ..each(sleeper, regular), rule: :never_text }
  expect learned(barred) == :ruled_out
  expect learned(Facts { ..barred, is_network_quiet: true }) == :ruled_out
  expect learned(Facts { ..barred, next_trial: 640 }) == :ruled_out
  expect learned(Facts { ..barred, texts_left: 0 }) == :ruled_out

  stuck = Message { ..news(:arriving), pushed_at: 600 }
  expect Strategy.learned.decide(stuck, Facts { ..barred, is_online: true }, 605) == :push
}
