// The app on a customer's phone. The network may delay, repeat and reorder what the console sends,
// so the phone has the last word on what reaches its screen.
import ./clock { Minute }
import ./update { Channel, Update }

pub data Notification { update: Update, channel: Channel, shown_at: Minute }

// No other file can make a Receipt, so having one means that some Handset displayed the update.
pub type Receipt { pub readonly shown: Notification }
  claim @shown.shown_at < @shown.update.created_at + @shown.update.stage.lifetime

// `screen` has all that the phone has ever displayed, in the order that it did so.
pub type Handset { pub readonly screen: List<Notification> }
  // An order's updates only ever move forward, so none is shown twice or after a newer one.
  claim every later in 0..@screen.size {
    every earlier in 0..later {
      if @screen[earlier].update.order == @screen[later].update.order {
        Int(@screen[earlier].update.stage) < Int(@screen[later].update.stage)
      }
    }
  }
  // Nobody is sent out to meet a rider who left long ago.
  claim every shown in @screen {
    shown.shown_at < shown.update.created_at + shown.update.stage.lifetime
  }

pub fn Handset.new() -> Handset { Handset { screen: [] } }

// Displays the update if it's news. A repeat isn't displayed, but gets the first receipt again,
// since that may have been lost. Anything else is dropped, and gets none.
pub fn Handset.receive(edit self, update: Update, channel: Channel, now: Minute) -> Receipt? {
  spec is_news = now < update.expires_at() and every shown in old @screen {
    shown.update.order != update.order or Int(shown.update.stage) < Int(update.stage)
  }

  claim if is_news {
    result is not none
      and @screen == old @screen + [Notification { update, channel, shown_at: now }]
  } else {
    @screen == old @screen
  }

  claim if result is some(receipt) {
    receipt.shown.update == update and @screen.has(receipt.shown)
  }

  if @screen.last_where(it => it.update == update) is some(shown) { return Receipt { shown } }
  if now >= update.expires_at() { return none }
  if @screen.any(it => it.update.order == update.order and not it.update.is_older_than(update)) {
    return none
  }

  shown = Notification { update, channel, shown_at: now }
  @screen.push(shown)
  Receipt { shown }
}
