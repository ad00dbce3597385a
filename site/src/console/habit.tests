fn spells(minutes: [Minute]) -> Spells {
  var noted = Spells()
  for minute in minutes { noted.note(minute) }
  noted
}

test "minutes in a row make one spell" {
  expect spells([5, 6, 8]).all == [Spell { from: 5, until: 7 }, Spell { from: 8, until: 9 }]
}

test "spells answer as a plain list of minutes would" (minutes: List<u8>, from: u8, extra: u8) {
  until = Int(from) + extra + 1
  noted = spells(minutes.sorted().map(minute => Minute(minute)))
  expect noted.overlaps(from, until) == minutes.any(minute => from <= minute < until)
  expect noted.has(Minute(from)) == minutes.has(from)
}

test "on Monday there's only the guess" {
  expect forecast(Spells(), Spells(), 600, 90).percent() == 30
}

test "a lunchtime habit is expected at lunchtime, and not after it" {
  online = spells([780, 1440 + 790])
  expect forecast(online, Spells(), 3 * 1440 + 720, 90)
    == Forecast { minutes: 90, days_online: 2, days: 3 }
  expect forecast(online, Spells(), 3 * 1440 + 720, 90).percent() == 61
  expect forecast(online, Spells(), 3 * 1440 + 791, 90).percent() == 4
}

test "an outage teaches nothing about the phone" {
  expect forecast(spells([780]), spells([1440 + 780]), 2 * 1440 + 720, 90).days == 1
}
