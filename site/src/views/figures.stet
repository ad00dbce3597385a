// The four figures along the top, and the budget's slider.
import browser
import ../rules/budget { text_price }
import ../rules/clock { day_of }
import ../session
import ../simulation/tally { Tally, count_without_receipt, urgent_tally }
import ./marks { naira, percent_text }
import ./second_press { is_stray_click, is_stray_tap, note_lift_on_slider }

pub view Figures() {
  live all = Tally(session.messages)
  live urgent = urgent_tally(session.messages)

  <div class="figures">
    <Figure id="useful" title="Arrived while useful" figure={percent_text(@all)}>
      "{@all.useful().with_commas()} of {@all.settled().with_commas()} · {percent_text(@urgent)} of urgent news"
    </Figure>
    <Figure id="waiting" title="Waiting now" figure="{@all.of(:waiting)}">
      "{@all.of(:replaced).with_commas()} replaced and {@all.of(:expired).with_commas()} expired so far"
    </Figure>
    <Figure id="confirmed" title="Confirmed by receipt" figure={@all.confirmed().with_commas()}>
      "{count_without_receipt(session.messages).with_commas()} more sent, with no receipt back"
    </Figure>
    <Spending/>
  </div>
}

// A browser moves the knob as soon as a finger lands, before it knows whether that finger will
// scroll. So a touch only proposes a budget, which is set if it's lifted without being canceled.
type Touching = untouched | proposing(Size) | canceled

view Spending() {
  var touching = Touching.untouched
  live today = session.week.console().outbox.budget.days[day_of(session.now)]
  live shown = if @touching is :proposing(limit) { limit } else { session.daily_limit }

  fn move_knob(limit: Size) {
    match @touching {
      :untouched => session.set_daily_limit(limit)
      :proposing(_) => @touching = :proposing(limit)
      :canceled => {}
    }
  }

  fn lift(event: PointerEvent) {
    note_lift_on_slider(event)
    if @touching is :proposing(limit) { session.set_daily_limit(limit) }
  }

  fn end_touch(handle: EventHandle) {
    touch = browser.event_of(handle)?.as<TouchEvent>() else panic("only a touch ends")
    if touch.target_touches.is_empty() { @touching = :untouched }
  }

  <Figure
    id="spent"
    title="Spent on texts today"
    figure="{naira(@today.spent)} of {naira(@today.limit)}"
  >
    <input
      type="range"
      aria-label="Daily text budget"
      aria-valuetext={naira(session.daily_limit)}
      min="0"
      max="1800"
      step="60"
      value={@shown}
      on.input={move_knob(value)}
      on.mousedown={if is_stray_click(event) { event.prevent_default() }}
      on.pointerdown={if is_stray_tap(event) { @touching = :canceled }}
      on.touchstart={if @touching == :untouched { @touching = :proposing(session.daily_limit) }}
      on.pointerup={lift(event)}
      on.pointercancel={if @touching != :untouched { @touching = :canceled }}
      on.touchend={end_touch(event.handle)}
      on.touchcancel={end_touch(event.handle)}
    />
    if @shown != session.daily_limit {
      "Lift your finger to set the budget to {naira(@shown)}."
    } else if @today.limit > session.daily_limit {
      "That's already spent, so texts have stopped. The new budget is {naira(session.daily_limit)}."
    } else {
      "{@today.texts_left().with_noun("text", "texts")} left at {naira(text_price)}. Slide to set the budget."
    }
  </Figure>
}

view Figure(title: Str, figure: Str, children: view(), ...section) {
  <section class="panel" ...>
    <h2>{title}</h2>
    <p class="figure">{figure}</p>
    <p class="hint">children()</p>
  </section>
}
