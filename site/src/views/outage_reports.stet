// What became of the updates that came in during each outage.
import ../city/outage { Outage }
import ../console/strategy { Strategy }
import ../rules/clock { day_and_time, span_text }
import ../session
import ../simulation/tally { Tally, created_between }
import ./outcome_bar { OutcomeBar }

pub view OutageReports() {
  // An outage that was ended in the minute that it began never took effect.
  live indexes = List
    .filled_by(session.week.outages.size, index => index)
    .filter(index => session.week.outages[index].minutes() > 0)

  <section class="panel" id="outages" tabindex="-1">
    <hgroup>
      <h2>"Your outages"</h2>
      <p>"What became of new updates on the broken network."</p>
    </hgroup>
    if @indexes.is_empty() {
      <p class="empty">
        "There are none yet. Press Break beside a network. Nobody tells the console, so it has to notice for itself."
      </p>
    } else {
      <ul>
        for index in @indexes.reversed() {
          <Report outage={session.week.outages[index]} on.end={session.end_outage(index)}/>
        }
      </ul>
    }
  </section>
}

view Report(outage: Outage, on.end) {
  live ours = tally_during(outage, :learned)
  live without_texts = tally_during(outage, :push_only)

  <li>
    <header>
      <div>
        <h3>{outage.title()}</h3>
        <p class="hint">"From {day_and_time(outage.from)}, for {span_text(outage.minutes())}"</p>
      </div>
      if outage.covers(session.now) and not session.week.is_over() {
        <button class="small" aria-label="End {outage.title()}" on.click={on.end()}>"End"</button>
      }
    </header>
    <OutcomeBar tally={@ours}/>
    <p class="hint">
      "{@ours.useful()} of {@ours.total()} arrived in time, against {@without_texts.useful()} with no texts."
    </p>
  </li>
}

fn tally_during(outage: Outage, strategy: Strategy) -> Tally {
  messages = session.week.runs[Int(strategy)].outbox.messages
  during = created_between(messages, outage.from, outage.until)
  Tally(during.filter(it => outage.carriers.has(session.city.customers[it.update.phone].carrier)))
}
