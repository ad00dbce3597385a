import icons { Icon }
import widgets/shortcuts
import ../console/unanswered { trial_gap, unanswered_limit }
import ../rules/budget { text_price }
import ../rules/clock { span_text }
import ../rules/update { Stage }
import ../simulation/booking { booking_delay }
import ./commands { commands }
import ./marks { naira, stage_icon }

pub view Guide() {
  <div class="guide">
    <p class="lead">
      "You run operations for a delivery app, and most of your customers turn data on only a few "
      "times a day. A push is free but needs data. A text costs {naira(text_price)} and only needs a "
      "signal. You can see why each phone is silent, but the console can't."
    </p>
    <Choices/>
    <Lifetimes/>
    <Rules/>
    <Rehearsals/>
    <Bookings/>
    <Controls/>
    <Promises/>
    <section>
      <h3>"Keys"</h3>
      <shortcuts.Sheet commands={commands}/>
    </section>
  </div>
}

view Choices() {
  <section>
    <h3>"What the console does"</h3>
    <p><b>"It waits"</b>" if the phone usually woke in time on earlier days."</p>
    <p><b>"It replaces"</b>" a waiting update when the order moves on."</p>
    <p>
      <b>"It pays for a text"</b>
      " if the phone is unlikely to wake, its network has gone quiet, or an urgent push gets no receipt."
    </p>
    <p><b>"It keeps money back"</b>" for more urgent news later in the day."</p>
    <p id="trials">
      <b>"It stops texting a network"</b>
      " that is not answering: one that has had {unanswered_limit} texts since its last check-in or receipt. "
      "It sends one trial {trial_gap} minutes after the last text, and resumes as soon as it hears "
      "back. You can still text by hand, and that counts too."
    </p>
  </section>
}

view Lifetimes() {
  <section>
    <h3>"How long news stays useful"</h3>
    for stage in Stage.all {
      <p class="lifetime">
        <span class="token"><Icon name={stage_icon(stage)}/></span>
        "{stage.label} "
        if stage.is_urgent() { <span class="badge warning">"Urgent "</span> }
        <b>{span_text(stage.lifetime)}</b>
      </p>
    }
    <p class="hint">"Newer news about the order ends it sooner."</p>
  </section>
}

view Rules() {
  <section id="guide-rules">
    <h3>"Your texting rules"</h3>
    <p>"In “Texting rules”, you choose for each stage when the console texts an offline phone."</p>
    <p><b>"If unlikely to wake"</b>" is how every stage starts, and is described above."</p>
    <p>
      <b>"Always"</b>
      " ignores the forecast. The console still keeps money back, holds off a phone or a network "
      "that isn't answering, and sends no text in an update's last minute."
    </p>
    <p>
      <b>"Never"</b>" means that it sends no text by itself, and keeps no money for that stage."
    </p>
    <p class="hint">
      "A change applies from the next minute, or from Monday if you start over. Pushes, texts by "
      "hand and the other strategies ignore your rules."
    </p>
  </section>
}

view Rehearsals() {
  <section id="guide-rehearsals">
    <h3>"Trying them first"</h3>
    <p>
      <b>"A rehearsal"</b>
      " runs the week so far again, with your draft and one budget throughout. It has your outages "
      "but not your texts by hand, and changes nothing in the real week."
    </p>
    <p>
      <b>"Wasted"</b>
      " is the cost of texts whose update is no longer waiting, and wasn't in time by text."
    </p>
    <p><b>"Unannounced"</b>" orders were delivered with neither urgent update in time."</p>
    <p><b>"A target"</b>" marks the lowest budget that gets that much urgent news through."</p>
    <p>
      <b>"“Use this”"</b>
      " puts the draft and that row's budget in force. Closing any other way drops the draft."
    </p>
  </section>
}

view Bookings() {
  <section id="guide-bookings">
    <h3>"Booking a text"</h3>
    <p>
      <b>"“Text in {booking_delay} min”"</b>
      " gives a phone a little longer to wake. Nothing is billed or set aside until then, and the "
      "console carries on as usual. You can cancel, and book again. A double click counts as one."
    </p>
    <p>
      <b>"It goes in its minute,"</b>
      " even if you skip past it, after the receipts and the console's own decisions. It then counts "
      "as a text by hand."
    </p>
    <p>
      <b>"It's dropped,"</b>
      " at no cost, if the update has been confirmed, replaced or texted by then, or the day's money "
      "has gone."
    </p>
    <p>
      <b>"If there's no money,"</b>
      " a booked entry warns you. If its text is then dropped, it says so until the update is booked "
      "again, is texted or stops waiting. The text isn't tried again."
    </p>
    <p class="hint">
      "You can't book a text that would land too late. Starting over drops your bookings."
    </p>
  </section>
}

view Controls() {
  <section id="guide-controls">
    <h3>"The slider and the bars"</h3>
    <p>
      <b>"A finger sets the budget"</b>
      " when you lift it from the slider. A swipe that scrolls the page leaves it as it was."
    </p>
    <p>
      <b>"A bar shows its counts"</b>
      " when you point at it or Tab to it, and they keep up with the clock. Escape hides them."
    </p>
  </section>
}

view Promises() {
  <section>
    <h3>"What you can't break"</h3>
    <p>"A phone never shows an older update for an order after a newer one."</p>
    <p>"An expired message is never sent."</p>
    <p>"Texts never cost more than the day's budget."</p>
    <p>"A message is confirmed only when its receipt comes back."</p>
  </section>
}
