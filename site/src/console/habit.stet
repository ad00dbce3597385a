// The console forecasts a phone by asking what it did at the same time on earlier days.
import ../rules/clock { Minute, day_length, day_of }

// The minutes from `from`, up to but not including `until`.
pub data Spell { from: Int, until: Int }

pub type Spells { pub readonly all: List<Spell> }

pub fn Spells.new() -> Spells { Spells { all: [] } }

// Minutes have to be noted in order.
pub fn Spells.note(edit self, minute: Minute) {
  if edit @all.last() is some(spell) and spell.until == minute {
    spell.until += 1
  } else {
    @all.push(Spell { from: minute, until: minute + 1 })
  }
}

pub fn Spells.overlaps(self, from: Int, until: Int) -> Bool {
  @all.get(@all.partition_point(spell => spell.until <= from)) is some(next) and next.from < until
}

pub fn Spells.has(self, minute: Minute) -> Bool {
  // Each run asks this of every phone in every minute, and the present needs no search.
  if @all.last() is some(latest) and minute >= latest.from { return minute < latest.until }
  @overlaps(minute, minute + 1)
}

// The phone was online at some point in a window of `minutes`, on `days_online` out of `days`.
pub data Forecast { minutes: Size, days_online: Size, days: Size } where days_online <= days

// A day on which the phone's network was quiet isn't held against it.
pub fn forecast(online: Spells, quiet: Spells, now: Minute, minutes: Size) -> Forecast {
  var days_online = 0, days_offline = 0
  for days_ago in 1..=day_of(now) {
    from = now - days_ago * day_length
    if online.overlaps(from, from + minutes) {
      days_online += 1
    } else if not quiet.overlaps(from, from + minutes) {
      days_offline += 1
    }
  }

  Forecast { minutes, days_online, days: days_online + days_offline }
}

// The chance that the phone wakes in time. It starts from a guess that any phone wakes about once
// in five hours, which weighs as much as half a day of watching this one.
pub fn Forecast.percent(self) -> Int {
  claim 0 <= result < 100

  guess = min(@minutes / 3, 90)
  (200 * @days_online + guess) / (2 * @days + 1)
}

pub fn Forecast.is_likely(self) -> Bool { @percent() >= 50 }
