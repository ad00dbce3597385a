// When a phone really has power and data. The console never reads this, and has to learn it.
import random { Rng }
import ../rules/clock { Minute, day_length, days_in_week, hour }

// A phone's state changes only on a multiple of this many minutes.
pub const grain = 5

pub table PhoneState | label: Str {
  online             | "Data on"
  data_off           | "Data off"
  out_of_data        | "Out of data"
  dead               | "Battery dead"
}

// `hours` are roughly when its owner turns data on, and `stay` is roughly for how many minutes.
pub table Routine | label: Str                    | hours: List<Int>       | stay: Int {
  rationer        | "Rations every megabyte"      | [7, 11, 15, 20]        | 15
  trader          | "Online between customers"    | [6, 9, 12, 14, 17, 21] | 20
  commuter        | "Online on the bus, at lunch" | [7, 13, 18]            | 70
  office          | "Online in office hours"      | [9]                    | 480
  night_owl       | "Waits for the night bundle"  | [0, 12, 22]            | 50
  always_on       | "Leaves data on all day"      | [6, 12, 18]            | 310
}

pub type Diary { states: List<PhoneState> }

// Each person has their own usual times, which they keep only loosely from day to day.
pub fn Diary.new(routine: Routine, edit rng: Rng) -> Diary {
  var diary = Diary.steady(:data_off)
  usual_times = routine.hours.map(at => at * hour + rng.between(-70, 70))
  for day in 0..days_in_week {
    midnight = day * day_length
    for usual in usual_times {
      if rng.chance(0.1) { continue }
      stay = routine.stay * rng.between(80, 120) / 100
      diary.mark(:online, midnight + usual + rng.between(-15, 15), stay)
    }

    diary.add_surprises(midnight, edit rng)
  }

  diary
}

pub fn Diary.steady(state: PhoneState) -> Diary {
  Diary { states: List.filled(days_in_week * day_length / grain, state) }
}

pub fn Diary.at(self, minute: Minute) -> PhoneState { @states[minute / grain] }

// The part of a spell that falls outside the week is left out.
pub fn Diary.mark(edit self, state: PhoneState, from: Int, minutes: Int) {
  for step in max(from / grain, 0)..min((from + minutes) / grain, @states.size) {
    @states[step] = state
  }
}

fn Diary.add_surprises(edit self, midnight: Int, edit rng: Rng) {
  if rng.chance(0.5) { @mark(:online, midnight + waking_time(edit rng), 10) }
  if rng.chance(0.1) {
    @mark(:out_of_data, midnight + waking_time(edit rng), rng.between(240, 600))
  }

  if rng.chance(0.3) {
    @mark(:dead, midnight + waking_time(edit rng), rng.between(60, 300))
  }
}

fn waking_time(edit rng: Rng) -> Int { rng.between(6 * hour, 21 * hour) }
