// Puts the console's decisions into words.
import ../console/habit { Forecast }
import ../console/strategy { Decision, Facts }
import ../rules/clock { time_text }

pub table headline(decision: Decision) -> Str {
  :push              => "Pushing."
  :text              => "Paying for a text."
  :await_receipt     => "Sent, but not confirmed."
  :await_phone       => "Waiting for it to wake."
  :await_trial       => "Holding back a text."
  :ruled_out         => "Not texting."
  :save_budget       => "Saving the money."
  :out_of_budget     => "No money for a text."
  :phone_unreachable => "Holding back a text."
  :too_late          => "Too late for a text."
}

pub fn reason(decision: Decision, facts: Facts) -> Text {
  match decision {
    :push => "The phone is online, so it's free."
    :text if facts.is_online => "The push has had no receipt."
    :text if facts.is_network_quiet => "Its network has gone quiet."
    :text if facts.is_push_likely() => "Your rule for this stage is {facts.rule.label}."
    :ruled_out => "Your rule for this stage is {facts.rule.label}."
    :text | :await_phone => odds(facts.forecast)
    :await_receipt => "No receipt has come back."
    :await_trial => {
      trial_at = facts.next_trial else panic("only a held text waits for a trial")
      "Its network is not answering. The next trial is at {time_text(trial_at)}."
    }
    :save_budget => "What's left, enough for {facts.texts_left.with_noun("text", "texts")}, is kept for more urgent news."
    :out_of_budget => "Today's budget is spent."
    :phone_unreachable => "A recent one got no receipt, so the phone may be off."
    :too_late => "It would land as the update expires."
  }
}

fn odds(forecast: Forecast) -> Text {
  chance = "{forecast.percent()}% likely to wake in time"
  if forecast.days == 0 { return "At a guess, it's {chance}." }
  "It's {chance}, as it did on {forecast.days_online} of {forecast.days.with_noun("earlier day", "earlier days")}."
}

expect odds(Forecast { minutes: 90, days_online: 2, days: 3 })
  == "It's 61% likely to wake in time, as it did on 2 of 3 earlier days."

expect odds(Forecast { minutes: 90, days_online: 0, days: 0 })
  == "At a guess, it's 30% likely to wake in time."
