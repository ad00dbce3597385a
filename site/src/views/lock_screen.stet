// What the customer really sees, which the console only learns from receipts.
import icons { Icon }
import ../city/city { Customer }
import ../city/network { Drop }
import ../rules/clock { day_and_time, day_of }
import ../rules/handset { Notification }
import ../session
import ./marks { channel_icon }

const most_shown = 4

pub view LockScreen(customer: Customer) {
  live screen = session.week.console().network.handsets[customer.phone].screen
  live last_drop = session.week.console().network.drops.last_where(
    drop => drop.update.phone == customer.phone and day_of(drop.at) == day_of(session.now)
  )

  <div class="lock-screen">
    <h3>"On {customer.name}'s screen"</h3>
    <ul>
      for shown in @screen[max(@screen.size - most_shown, 0)..].reversed() key shown.update {
        <Banner shown={shown}/>
      }
    </ul>
    if @screen.is_empty() { <p class="hint">"Nothing has reached it yet."</p> }
    if @last_drop is some(drop) { <p class="hint dropped">{describe(drop)}</p> }
  </div>
}

view Banner(shown: Notification) {
  live status = session.messages.last_where(message => message.update == shown.update)?.status

  <li class="tone-by_{shown.channel.name}">
    <span class="channel"><Icon name={channel_icon(shown.channel)}/></span>
    <div>
      <p class="title">"{shown.update.stage.label} #{shown.update.order}"</p>
      <p class="when">"{day_and_time(shown.shown_at)} by {shown.channel.name}"</p>
    </div>
    <p class="receipt">
      if @status is some(:confirmed(_, _)) {
        <Icon name={icons.check_check}/>
        "Confirmed"
      } else {
        <Icon name={icons.circle_dashed}/>
        "No receipt"
      }
    </p>
  </li>
}

fn describe(drop: Drop) -> Text {
  why = if drop.at < drop.update.expires_at() {
    "came after newer news"
  } else {
    "expired on its way"
  }

  "{day_and_time(drop.at)}: hid “{drop.update.stage.label}”, which {why}."
}
