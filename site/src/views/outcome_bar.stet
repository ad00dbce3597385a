import ../rules/message { Outcome }
import ../simulation/tally { Tally }
import ./counts { WithCounts }

pub fn breakdown(tally: Tally) -> Text {
  if tally.total() == 0 { return "no updates" }
  Outcome.all
    .filter(it => tally.of(it) > 0)
    .map(it => "{tally.of(it)} {it.label.lower_ascii()}")
    .join(", ")
}

pub view OutcomeBar(tally: Tally) {
  <WithCounts counts={breakdown(tally)}>
    <div class="outcome-bar" role="img" tabindex="0" aria-label={breakdown(tally)}>
      for outcome in Outcome.all {
        <span class="tone-{outcome.name}" style.flex-grow={tally.of(outcome)}></span>
      }
    </div>
  </WithCounts>
}

pub view OutcomeLegend() {
  <ul class="legend">
    for outcome in Outcome.all {
      <li><span class="swatch tone-{outcome.name}"></span>{outcome.label}</li>
    }
  </ul>
}
