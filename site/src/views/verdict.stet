// The summary that's shown once the week is over.
import ../console/strategy { Strategy }
import ../session
import ../simulation/tally { urgent_tally }
import ./marks { naira, percent_text }

pub view Verdict() {
  live ours = urgent_tally(session.messages)
  live without_texts = urgent_tally(session.week.runs[Int(Strategy.push_only)].outbox.messages)
  live spent = session.week.console().outbox.budget.total_spent()

  <section class="panel" id="verdict" tabindex="-1" autofocus>
    <header>
      <div>
        <h2>"The week is over. {percent_text(@ours)} of urgent news arrived in time."</h2>
        <p>
          "Texts cost {naira(@spent)}. Without them, it would have been {percent_text(@without_texts)}."
        </p>
      </div>
      <div class="row">
        <button class="primary" on.click={session.replay_week()}>"Replay this week"</button>
        <button on.click={session.start_another_week()}>"Try another week"</button>
      </div>
    </header>
  </section>
}
