// A draft of the texting rules, which is rehearsed as it's edited.
import worker
import ../console/texting { TextingRule, TextingRules }
import ../rules/clock { day_and_time }
import ../rules/update { Stage }
import ../session
import ../simulation/rehearsal { Recording, Rehearsal, limits_to_rehearse }
import ../simulation/target { lowest_limit_reaching, read_target }
import ./marks { naira }
import ./rehearsal_table { RehearsalTable }

// `rehearsals` is none if the browser couldn't start a worker.
data Tried { draft: TextingRules, rehearsals: List<Rehearsal>? }

pub view RulesDraft() {
  var draft = session.week.rules
  var tried: Tried? = none
  var typed_target = ""

  // Figures are kept with their draft, so that they never show under another.
  live is_working = @tried?.draft != @draft
  live rehearsals = if @is_working { none } else { @tried?.rehearsals }
  live target = read_target(@typed_target)
  live is_target_bad = @target is none and not @typed_target.is_blank()
  live reaching = lowest_limit_reaching(try @target, try @rehearsals)
  live finding = if @is_target_bad {
    "The target has to be a whole percent from 1 to 100."
  } else if @is_working {
    "Rehearsing…"
  } else if @rehearsals is none {
    "The rehearsals couldn't be run. Check your connection, and open this again."
  } else {
    match (@target, @reaching) {
      (some(percent), some(limit)) =>
        "The lowest budget that reaches {percent}% is {naira(limit)} a day."
      (some(percent), none) => "No rehearsal reaches {percent}%."
      (none, _) => ""
    }
  }

  // The week holds still while this is open, so only the draft can change.
  task rehearse_draft {
    restart on @draft

    rules = @draft
    @tried = Tried { draft: rules, rehearsals: await rehearse_all(rules) }
  }

  fn put_in_force(daily_limit: Size) {
    session.set_rules(@draft)
    session.set_daily_limit(daily_limit)
    session.close_overlay()
  }

  <div class="draft">
    <fieldset>
      <legend>"When should the console text an offline phone?"</legend>
      <div class="stages">
        for stage in Stage.all {
          <label>
            {stage.label}
            <select value={@draft.of(stage)} on.change={@draft.set(stage, value)}>
              for rule in TextingRule.all { <option value={rule.name}>{rule.label}</option> }
            </select>
          </label>
        }
      </div>
    </fieldset>
    <div class="target">
      <label>
        "Target for urgent news, in %"
        <input
          inputmode="numeric"
          autocomplete="off"
          aria-describedby="finding"
          aria-invalid={@is_target_bad}
          value={edit @typed_target}
        />
      </label>
      <p id="finding" role="status" class.danger={@is_target_bad}>{@finding}</p>
    </div>
    <p id="rehearsed" class="hint">
      "Each rehearsal runs this draft from Mon 00:00 to {day_and_time(session.now)}, with your outages."
    </p>
    if session.week.texts_by_hand > 0 {
      <p id="left-out">
        "The rehearsals leave out your {session.week.texts_by_hand.with_noun("text", "texts")} by hand."
      </p>
    }
    <RehearsalTable
      rehearsals={@rehearsals else []}
      reaching={@reaching}
      on.use={put_in_force(value)}
    />
  </div>
}

// A whole week takes a while, so each rehearsal goes to a worker.
fn rehearse_all(rules: TextingRules) -> List<Rehearsal>? {
  recording = Recording(session.week)
  results = await all_of(
    limits_to_rehearse(session.daily_limit),
    limit => await worker.run(() => Rehearsal(recording, rules, limit)),
  )
  if results.has(none) { none } else { results.filter_map(it => it) }
}
