test "a seed always gives the same week, and another seed a different one" {
  expect City(1) == City(1)
  expect City(1).updates != City(2).updates
}

test "each carrier has twelve customers" {
  city = City(1)
  expect Carrier.all.all(carrier => city.customers.count(it => it.carrier == carrier) == 12)
}

test "each order goes through every stage in turn, and is over by midnight" {
  var stages_seen = Map<Size, Int>()
  for update in City(each(1, 2, 3)).updates {
    edit seen = stages_seen.get_or_insert(update.order, 0)
    expect Int(update.stage) == seen
    expect update.expires_at() / day_length == update.created_at / day_length
    seen += 1
  }

  expect stages_seen.size > 300 and stages_seen.all((_, seen) => seen == 5)
}

test "someone who rations data is online for under two hours a day" {
  for customer in City(1).customers.filter(it => it.routine == :rationer) {
    var online = 0
    for minute in 0..7 * day_length {
      if customer.diary.at(minute) == :online { online += 1 }
    }

    expect 0 < online < 7 * 2 * hour
  }
}
