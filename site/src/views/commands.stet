// The keyboard's shortcuts.
import widgets/shortcuts { Command }
import ../rules/clock { day_length, hour }
import ../session

pub type Shortcut = pause | minute | hour | day | rules | log | guide

pub const commands: List<Command<Shortcut>> = [
  Command { id: Shortcut.pause, label: "Play or pause", keys: "p" },
  Command { id: Shortcut.minute, label: "Step a minute", keys: "m" },
  Command { id: Shortcut.hour, label: "Skip an hour", keys: "h" },
  Command { id: Shortcut.day, label: "Skip a day", keys: "d" },
  Command { id: Shortcut.rules, label: "Open the texting rules", keys: "r" },
  Command { id: Shortcut.log, label: "Open the log", keys: "l" },
  Command { id: Shortcut.guide, label: "Open this guide", keys: "?" },
]

pub fn perform(shortcut: Shortcut) {
  match shortcut {
    :pause => session.toggle_pause()
    :minute => session.skip_ahead(1)
    :hour => session.skip_ahead(hour)
    :day => session.skip_ahead(day_length)
    :rules => session.open_overlay(:rules)
    :log => session.open_overlay(:log)
    :guide => session.open_overlay(:guide)
  }
}
