// The hold-back for one phone. A phone is unreachable for a while after a text to it has had no
// receipt, since it may be off. unanswered.stet has the hold-back for a whole network.
import ../rules/clock { Minute }
import ../rules/outbox { Outbox }
import ../rules/update { Stage }
import ./strategy { patience }
import ./watch { Watch }

// This is counted from when the text was sent.
const unreachable_minutes = 30
const longest_lifetime = Stage.all.map(stage => stage.lifetime).max() else 0

data OverdueText { phone: Size, sent_at: Minute }

// `overdue` has the recent texts whose receipts should have come back by `now`.
pub type UnreachablePhones { now: Minute, overdue: List<OverdueText> }

pub fn UnreachablePhones.new(outbox: Outbox, now: Minute) -> UnreachablePhones {
  var overdue = List<OverdueText>()
  for message in reverse outbox.messages {
    if message.update.created_at < now - longest_lifetime - unreachable_minutes { break }
    sent_at = message.texted_at else continue
    if patience <= now - sent_at < unreachable_minutes and message.status is not :confirmed(_, _) {
      overdue.push(OverdueText { phone: message.update.phone, sent_at })
    }
  }

  UnreachablePhones { now, overdue }
}

// A phone that has checked in since its text is no longer unreachable. This is inline since every
// decision asks it.
pub inline fn UnreachablePhones.has(self, phone: Size, watch: Watch) -> Bool {
  @overdue.any(text => text.phone == phone and not watch.online[phone].overlaps(text.sent_at, @now))
}
