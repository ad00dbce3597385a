// The console beside the simpler strategies that have been run on the same week.
import ../console/texting { TextingRule, TextingRules }
import ../rules/update { Stage }
import ../session
import ../simulation/run { Run }
import ../simulation/tally { Tally, urgent_tally }
import ./marks { naira, percent_text }
import ./outcome_bar { OutcomeBar }

pub view Comparison() {
  <section class="panel" id="comparison">
    <hgroup>
      <h2>"Would something simpler do?"</h2>
      <p>
        "Each faces the same orders, phones, outages and budget. Urgent news is “On the way” and “Rider arriving”."
      </p>
    </hgroup>
    <ul>
      for run in session.week.runs { <Standing run={run}/> }
    </ul>
  </section>
}

view Standing(run: Run) {
  live all = Tally(run.outbox.messages)

  <li id="strategy-{run.strategy.name}">
    <div>
      <h3>{run.strategy.label}</h3>
      <p class="hint">
        {run.strategy.summary}
        if run.strategy == :learned and describe_changes(session.week.rules) is some(changes) {
          ". " <b>"Your rules: {changes}."</b>
        }
      </p>
      <OutcomeBar tally={@all}/>
    </div>
    <dl>
      <div><dt>"In time"</dt><dd>{percent_text(@all)}</dd></div>
      <div><dt>"Urgent in time"</dt><dd>{percent_text(urgent_tally(run.outbox.messages))}</dd></div>
      <div><dt>"Spent"</dt><dd>{naira(run.outbox.budget.total_spent())}</dd></div>
    </dl>
  </li>
}

fn describe_changes(rules: TextingRules) -> Text? {
  changes = [TextingRule.always, :never_text].filter_map(rule => {
    stages = Stage.all.filter(stage => rules.of(stage) == rule).map(stage => "“{stage.label}”")
    if stages.is_empty() { none } else { "{rule.label} for {stages.join(", ")}" }
  })

  if changes.is_empty() { none } else { changes.join("; ") }
}
