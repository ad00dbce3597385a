// Simulated time is counted in whole minutes, from midnight at the start of Monday.

pub const hour = 60
pub const day_length = 24 * hour
pub const days_in_week = 7
pub const last_minute = days_in_week * day_length - 1

const day_names: List<Text> = [
  "Monday", "Tuesday", "Wednesday", "Thursday", "Friday", "Saturday", "Sunday",
]

pub type Minute = Int where 0 <= it <= last_minute
pub type Day = Int where 0 <= it < days_in_week

pub fn day_of(minute: Minute) -> Day {
  claim result * 1440 <= minute < (result + 1) * 1440

  minute / day_length
}

pub fn day_name(day: Day) -> Text { day_names[day] }

pub fn short_day_name(day: Day) -> Text { day_names[day].first_bytes(3) }

pub fn time_text(minute: Int) -> Text {
  "{(minute % day_length / hour).zero_pad(2)}:{(minute % hour).zero_pad(2)}"
}

pub fn day_and_time(minute: Minute) -> Text {
  "{short_day_name(day_of(minute))} {time_text(minute)}"
}

pub fn span_text(minutes: Int) -> Text {
  if minutes < hour { return "{minutes} min" }
  if minutes % hour == 0 { return "{minutes / hour} h" }
  "{minutes / hour} h {minutes % hour} min"
}

expect day_and_time(1439) == "Mon 23:59"
expect day_and_time(1440) == "Tue 00:00"
expect day_and_time(last_minute) == "Sun 23:59"
expect [59, 60, 135].map(span_text) == ["59 min", "1 h", "2 h 15 min"]
