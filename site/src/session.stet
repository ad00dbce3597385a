// The page's state, and all the ways to change it.
import ./city/city { Carrier, City, closing_time, opening_time }
import ./city/outage { Fault }
import ./console/texting { TextingRules }
import ./rules/clock { day_length, hour }
import ./simulation/week { Week }

// The page opens on Tuesday, so that the console has a day of habits to go on.
const opening_minute = day_length + 11 * hour

// In the first week, this phone has two updates waiting by then.
const opening_phone = 22

const night_speedup = 20
const starting_limit = 600

// The week moves on by `minutes` at each beat.
pub table Speed | label: Str | beat: Duration | minutes: Int {
  slow          | "Slow"     | 500ms          | 1
  brisk         | "Brisk"    | 100ms          | 1
  fast          | "Fast"     | 100ms          | 6
}

// The clock holds still while one of these is being read.
pub table Overlay | title: Str {
  rules           | "Texting rules"
  log             | "Message log"
  guide           | "How it works"
}

pub var week = open_week(1, starting_limit, TextingRules())
pub var speed = Speed.slow
pub var selected_phone: Size = opening_phone
pub var restarts = 0
pub var overlay: Overlay? = none
var is_paused = false

pub live city = @week.city
pub live now = @week.now
pub live daily_limit = @week.daily_limit
pub live messages = @week.console().outbox.messages
pub live is_playing = not @is_paused and not @week.is_over()

fn open_week(seed: Int, limit: Size, rules: TextingRules) -> Week {
  var opened = Week(City(seed), limit, rules)
  opened.run_until(opening_minute)
  opened
}

task play {
  run while @is_playing and @overlay is none
  restart on @speed

  loop {
    await sleep(@speed.beat)
    if Window.is_visible() { @week.run_until(next_beat(@now, @speed.minutes)) }
  }
}

// No orders move at night, so the clock hurries on to the morning.
fn next_beat(from: Int, minutes: Int) -> Int {
  if opening_time <= from % day_length < closing_time { return from + minutes }
  min(from + minutes * night_speedup, from + (opening_time - from).floor_mod(day_length))
}

expect [400, 415, 420, 1319, 1320, 1430].map(from => next_beat(from, 1))
  == [420, 420, 421, 1320, 1340, 1450]

pub fn toggle_pause() { @is_paused = not @is_paused }

pub fn open_overlay(chosen: Overlay) { @overlay = chosen }

pub fn close_overlay() { @overlay = none }

pub fn set_speed(chosen: Speed) { @speed = chosen }

pub fn select_phone(phone: Size) { @selected_phone = phone }

pub fn set_daily_limit(limit: Size) { @week.set_daily_limit(limit) }

pub fn set_rules(rules: TextingRules) { @week.set_rules(rules) }

pub fn skip_ahead(minutes: Int) { @week.run_until(@now + minutes) }

pub fn text_by_hand(id: Size) { @week.text_by_hand(id) }

pub fn book_text(id: Size) { @week.book_text(id) }

pub fn cancel_booking(id: Size) { @week.cancel_booking(id) }

pub fn start_outage(carriers: [Carrier], fault: Fault, minutes: Size) {
  @week.start_outage(carriers, fault, minutes)
}

pub fn end_outage(index: Size) { @week.end_outage(index) }

pub fn replay_week() { start_over(@city.seed) }

pub fn start_another_week() { start_over(@city.seed + 1) }

fn start_over(seed: Int) {
  @week = open_week(seed, @daily_limit, @week.rules)
  @restarts += 1
}
