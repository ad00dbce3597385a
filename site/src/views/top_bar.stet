import icons { Icon }
import widgets/menus
import ../rules/clock { day_length, day_name, day_of, hour, time_text }
import ../session { Overlay, Speed }

pub view TopBar() {
  live is_daylight = 7 * hour <= session.now % day_length < 19 * hour
  live is_over = session.week.is_over()

  <header>
    <hgroup>
      <h1>"Reaching Phones That Sleep"</h1>
      <p>"A simulated week of deliveries in Lagos"</p>
    </hgroup>
    <div class="links">
      for overlay in Overlay.all {
        <button class="ghost" on.click={session.open_overlay(overlay)}>{overlay.title}</button>
      }
    </div>
    <p class="clock" class.daylight={@is_daylight}>
      <Icon name={if @is_daylight { icons.sun } else { icons.moon }}/>
      "{day_name(day_of(session.now))} "
      <b>{time_text(session.now)}</b>
    </p>
    <div class="controls">
      <button class="primary" disabled={@is_over} on.click={session.toggle_pause()}>
        <Icon name={if session.is_playing { icons.pause } else { icons.play }}/>
        if session.is_playing { "Pause" } else { "Play" }
      </button>
      <div class="segmented" role="group" aria-label="Speed">
        for speed in Speed.all {
          <button aria-pressed={speed == session.speed} on.click={session.set_speed(speed)}>
            {speed.label}
          </button>
        }
      </div>
      <button class="ghost" disabled={@is_over} on.click={session.skip_ahead(hour)}>
        "+1 hour"
      </button>
      <button class="ghost" disabled={@is_over} on.click={session.skip_ahead(day_length)}>
        "+1 day"
      </button>
      <menus.Menu class="ghost icon" aria-label="Start over" data-tip="Start over">
        view label() { <Icon name={icons.rotate_ccw}/> }
        <menus.MenuItem on.click={session.replay_week()}>"Replay this week"</menus.MenuItem>
        <menus.MenuItem on.click={session.start_another_week()}>"Try another week"</menus.MenuItem>
      </menus.Menu>
    </div>
  </header>
}
