// The messages that are waiting for one phone, and what the console is doing about each.
import icons { Icon }
import ../city/city { Customer }
import ../rules/budget { text_price }
import ../rules/clock { span_text }
import ../rules/message { Message }
import ../session
import ./booking_button { BookingButton }
import ./marks { naira, stage_icon }
import ./reasons { headline, reason }

pub view Queue(customer: Customer) {
  live ids = session.week.console().outbox.waiting_for(customer.phone)

  <div class="queue" role="group" aria-label="Waiting for {customer.name}" tabindex="0">
    <h3>"Waiting for {customer.name}"</h3>
    if @ids.is_empty() {
      <p class="hint">"Nothing is waiting. A phone gets a white token when something is."</p>
    }
    <ul>
      for id in @ids { <Entry id={id} message={session.messages[id]}/> }
    </ul>
  </div>
}

view Entry(id: Size, message: Message) {
  live update = message.update
  live plan = session.week.plan_for(message)
  live has_money = @plan.facts.texts_left > 0
  live replaced = session.messages.last_where(
    it => it.update.order == @update.order and it.replaced_at == @update.created_at
  )

  <li>
    <span class="token" class.sent={message.was_sent()}>
      <Icon name={stage_icon(@update.stage)}/>
    </span>
    <div>
      <p class="title">"{@update.stage.label} #{@update.order}"</p>
      <p class="hint">
        "{span_text(@update.expires_at() - session.now)} left"
        if @replaced is some(older) { " · replaced “{older.update.stage.label}”" }
      </p>
    </div>
    <p class="why"><b>{headline(@plan.decision)}</b>" {reason(@plan.decision, @plan.facts)}"</p>
    <div class="texts">
      <button
        class="small"
        aria-label="Text {naira(text_price)}: order {@update.order}"
        disabled={not message.is_textable(session.now) or not @has_money}
        on.click={session.text_by_hand(id)}
      >
        if message.texted_at is none { "Text {naira(text_price)}" } else { "Texted" }
      </button>
      <BookingButton id={id} message={message} has_money={@has_money}/>
    </div>
  </li>
}
