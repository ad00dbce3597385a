// When the console has heard from a phone, with a row for each day. A forecast is read straight
// down it, by counting the days that have a mark inside the window.
import ../city/city { Customer }
import ../console/habit { Spell }
import ../rules/clock { day_length, day_of, days_in_week, hour, short_day_name, time_text }
import ../session

// The drawing is one unit wide for each minute of the day.
const row_height = 60
const bar_height = 46
const chart_height = days_in_week * row_height
const thinnest_bar = 10

pub view HabitChart(customer: Customer) {
  live spells = session.week.watch.online[customer.phone].all
  live deadline = session.week.console().outbox
    .waiting_for(customer.phone)
    .map(id => session.messages[id].update.expires_at())
    .min()
  live time_of_day = session.now % day_length

  <div class="habit">
    <h3>"When the console has seen it online"</h3>
    <svg
      viewBox="-140 -10 1590 500"
      role="img"
      aria-label="{customer.name} has been online {@spells.size.with_noun("time", "times")} this week"
    >
      for day in 0..days_in_week { <DayRow day={day} spells={@spells}/> }
      for at in 3 * hour..day_length by 6 * hour {
        <text x={at} y={chart_height + 50} text-anchor="middle">{time_text(at)}</text>
      }
      if @deadline is some(deadline) {
        <rect
          class="window"
          x={@time_of_day}
          y="-7"
          width={deadline - session.now}
          height={chart_height}
        />
      }
      <line class="now" x1={@time_of_day} x2={@time_of_day} y1="-10" y2={chart_height}/>
    </svg>
    <p class="hint">
      if @deadline is none {
        "The line is the time now."
      } else {
        "The box runs from now until the next update expires."
      }
    </p>
  </div>
}

view DayRow(day: Int, spells: [Spell]) {
  <g
    id="habit-{day}"
    class.ahead={day > day_of(session.now)}
    transform="translate(0 {day * row_height})"
  >
    <text x="-140" y="39">{short_day_name(day)}</text>
    <rect class="track" width={day_length} height={bar_height} rx="8"/>
    for part in spells.filter_map(spell => part_on(day, spell)) key part.from {
      <rect
        class="spell"
        x={part.from}
        width={max(part.until - part.from, thinnest_bar)}
        height={bar_height}
        rx="4"
      />
    }
  </g>
}

// Returns the part of a spell that's on this day, counted from its midnight.
fn part_on(day: Int, spell: Spell) -> Spell? {
  from = max(spell.from - day * day_length, 0)
  until = min(spell.until - day * day_length, day_length)
  if from < until { Spell { from, until } } else { none }
}

expect [0, 1, 2].map(day => part_on(day, Spell { from: 1400, until: 1450 }))
  == [some(Spell { from: 1400, until: 1440 }), some(Spell { from: 0, until: 10 }), none]
