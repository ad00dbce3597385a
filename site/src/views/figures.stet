// The four figures along the top.
import ../rules/budget { text_price }
import ../rules/clock { day_of }
import ../session
import ../simulation/tally { Tally, count_without_receipt, urgent_tally }
import ./budget_slider { BudgetSlider }
import ./marks { naira, percent_text }

pub view Figures() {
  live all = Tally(session.messages)
  live urgent = urgent_tally(session.messages)

  <div class="figures">
    <Figure id="useful" title="Arrived while useful" figure={percent_text(@all)}>
      "{@all.useful().with_commas()} of {@all.settled().with_commas()} · {percent_text(@urgent)} of urgent news"
    </Figure>
    <Figure id="waiting" title="Waiting now" figure="{@all.of(:waiting)}">
      "{@all.of(:replaced).with_commas()} replaced and {@all.of(:expired).with_commas()} expired so far"
    </Figure>
    <Figure id="confirmed" title="Confirmed by receipt" figure={@all.confirmed().with_commas()}>
      "{count_without_receipt(session.messages).with_commas()} more sent, with no receipt back"
    </Figure>
    <Spending/>
  </div>
}

view Spending() {
  live today = session.week.console().outbox.budget.days[day_of(session.now)]

  <Figure
    id="spent"
    title="Spent on texts today"
    figure="{naira(@today.spent)} of {naira(@today.limit)}"
  >
    <BudgetSlider>
      if @today.limit > session.daily_limit {
        "That's already spent, so texts have stopped. The new budget is {naira(session.daily_limit)}."
      } else {
        "{@today.texts_left().with_noun("text", "texts")} left at {naira(text_price)}. Slide to set the budget."
      }
    </BudgetSlider>
  </Figure>
}

view Figure(title: Str, figure: Str, children: view(), ...section) {
  <section class="panel" ...>
    <h2>{title}</h2>
    <p class="figure">{figure}</p>
    <p class="hint">children()</p>
  </section>
}
