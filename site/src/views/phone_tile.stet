import icons { Icon }
import ../city/city { Customer }
import ../rules/message { Message }
import ../session
import ./marks { channel_icon, stage_icon, state_icon }

// A screen stays lit for this many minutes after an update lands on it.
const glow_minutes = 4

// This is the style sheet's own test, so the two agree at any size of text.
const has_two_columns = "(width > 70rem)"

fn inspect(phone: Size) {
  session.select_phone(phone)

  // On a narrow screen, the inspector is below the wall and out of sight.
  if not Window.matches_media(has_two_columns) { Window.scroll_to("inspector") }
}

// `pile` has the messages that are waiting for this phone.
pub view PhoneTile(customer: Customer, pile: [Message]) {
  live state = customer.diary.at(session.now)
  live is_cut_off =
    @state == :online and not session.week.watch.is_online(customer.phone, session.now)
  live latest = session.week.console().network.handsets[customer.phone].screen.last()

  <button
    class="plain tile"
    id="phone-{customer.phone}"
    aria-label="{customer.name}: {@state.label}, {pile.size} waiting"
    aria-pressed={session.selected_phone == customer.phone}
    on.click={inspect(customer.phone)}
  >
    <span class="body state-{@state.name}" class.cut-off={@is_cut_off}>
      <Icon name={if @is_cut_off { icons.cloud_off } else { state_icon(@state) }}/>
      if @latest is some(shown) and session.now - shown.shown_at < glow_minutes {
        <span key={shown.shown_at} class="landing tone-by_{shown.channel.name}">
          <Icon name={channel_icon(shown.channel)}/>
        </span>
      }
      <span class="pile">
        for message in pile key message.update {
          <span class="token" class.sent={message.was_sent()}>
            <Icon name={stage_icon(message.update.stage)}/>
          </span>
        }
      </span>
    </span>
    <span class="name">{customer.name}</span>
  </button>
}
