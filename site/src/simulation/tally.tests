import ../rules/helpers { confirmed }
import ../rules/update { Stage, Update }

fn news(stage: Stage, at: Int) -> Message {
  Message { update: Update { order: at, phone: 0, stage, created_at: at } }
}

fn pushed(stage: Stage, at: Int) -> Message { Message { ..news(stage, at), pushed_at: 19 } }

const sample: List<Message> = [
  confirmed(pushed(:packed, 1), :push),
  confirmed(pushed(:arriving, 2), :text),
  confirmed(Message { ..pushed(:packed, 3), replaced_at: 10 }, :push),
  Message { ..news(:packed, 4), status: :replaced },
  Message { ..news(:packed, 5), status: :replaced },
  Message { ..news(:on_the_way, 6), status: :expired, texted_at: 6 },
  news(:arriving, 7),
]

test "outdated news is confirmed but isn't useful, and waiting news doesn't count yet" {
  tally = Tally(sample)
  expect (tally.useful(), tally.confirmed(), tally.settled(), tally.total()) == (2, 3, 6, 7)
  expect tally.percent_useful() == 33
  expect urgent_tally(sample).percent_useful() == 50
  expect count_without_receipt(sample) == 1
}

expect Tally([]).percent_useful() is none
expect created_between(sample, 2, 4).map(it => it.update.created_at) == [2, 3]
