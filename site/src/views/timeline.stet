// A day's updates, stacked by what became of them, in the half hour that each came in.
import widgets/list_keys
import widgets/tabs
import ../city/city { closing_time, opening_time }
import ../city/outage { Outage }
import ../rules/clock { Day, day_length, day_of, days_in_week, hour, short_day_name, time_text }
import ../rules/message { Outcome }
import ../session
import ../simulation/tally { Tally, created_between }
import ./counts { WithCounts }
import ./marks { percent_text }
import ./outcome_bar { OutcomeLegend, breakdown }

const bar_minutes = 30
const open_minutes = closing_time - opening_time
const days: List<Day> = List.filled_by(days_in_week, day => Day(day))

pub view Timeline() {
  // The chart follows today, unless an earlier day has been picked.
  var earlier_day: Day? = none
  live today = day_of(session.now)
  live shown_day = @earlier_day else @today

  <section class="panel" id="timeline">
    <header>
      <hgroup>
        <h2>"What arrived while it was useful"</h2>
        <p>"Updates, by the half hour that they came in."</p>
      </hgroup>
      <tabs.Tabs
        id="days"
        aria-label="Day"
        items={days}
        selected={@shown_day}
        disabled={days.filter(day => day > @today).map(day => Int(day))}
        on.select={@earlier_day = if value == @today { none } else { value }}
      >
        view label(day) {
          "{short_day_name(day)} "
          <b>{percent_text(tally_from(day * day_length, day_length))}</b>
        }
      </tabs.Tabs>
    </header>
    <tabs.Panel id="days" class="day">
      <Chart start={@shown_day * day_length + opening_time}/>
    </tabs.Panel>
    <OutcomeLegend/>
  </section>
}

fn tally_from(from: Int, minutes: Int) -> Tally {
  Tally(created_between(session.messages, from, from + minutes))
}

view Chart(start: Int) {
  // The bars share one Tab stop, which is at this one, and the arrows move among them.
  var current: Size = 0
  live tallies = List.filled_by(
    open_minutes / bar_minutes,
    i => tally_from(start + i * bar_minutes, bar_minutes),
  )
  live lines = label_lines(session.week.outages)
  live top = max((@tallies.map(tally => tally.total()).max() else 0).ceil_div(10) * 10, 30)

  fn move_focus(event: KeyEvent) {
    move = list_keys.move_for(event.key, :row) else return
    next = list_keys.item_after(move, @current, @tallies.size, :stop, _ => true) else return
    event.prevent_default()
    Window.focus("bar-{start + next * bar_minutes}")
  }

  <div class="chart">
    <div class="scale" aria-hidden="true">
      <span>"{@top}"</span><span>"{@top / 2}"</span><span>"0"</span>
    </div>
    <div class="plot" role="group" aria-label="Half hours" on.keydown={move_focus(event)}>
      for i, outage in session.week.outages key i {
        <Band outage={outage} start={start} line={@lines[i]}/>
      }
      for i, tally in @tallies key i {
        <Bar
          tally={tally}
          from={start + i * bar_minutes}
          top={@top}
          tabindex={if i == @current { 0 } else { -1 }}
          on.focus={@current = i}
        />
      }
    </div>
    <div class="hours" aria-hidden="true">
      for at in opening_time..closing_time by 3 * hour { <span>{time_text(at)}</span> }
    </div>
  </div>
}

view Bar(tally: Tally, from: Int, top: Int, ...div) {
  live label = "{time_text(from)}: {breakdown(tally)}"

  <WithCounts class="column" counts={@label}>
    <div class="bar" id="bar-{from}" role="img" aria-label={@label} ...>
      for outcome in Outcome.all {
        <span class="tone-{outcome.name}" style.height="{percent(tally.of(outcome), top)}%"></span>
      }
    </div>
  </WithCounts>
}

// Gives each outage's label the first line that's free, so that those which overlap can all be
// read.
fn label_lines(outages: [Outage]) -> List<Int> {
  var lines = List<Int>(), busy_until = List.filled(outages.size, 0)
  for outage in outages {
    line = busy_until.find_where(until => until <= outage.from) else panic("each has a line")
    busy_until[line] = outage.until
    lines.push(line)
  }

  lines
}

view Band(outage: Outage, start: Int, line: Int) {
  live from = max(outage.from - start, 0)
  live until = min(outage.until - start, open_minutes)

  if @from < @until {
    <div
      class="band"
      style.left="{percent(@from, open_minutes)}%"
      style.width="{percent(@until - @from, open_minutes)}%"
    >
      <span style.translate="0 {100 * line}%">{outage.title()}</span>
    </div>
  }
}

fn percent(part: Int, whole: Int) -> F64 { 100.0 * F64(part) / F64(whole) }
