import ./clock { Minute }
import ./handset { Handset, Receipt }
import ./message { Message }
import ./update { Channel, Update }

// Only a phone can make a receipt, so this shows the update on a spare one.
pub fn receipt_for(update: Update, channel: Channel, at: Minute) -> Receipt {
  var handset = Handset()
  handset.receive(update, channel, at) else panic("the update should have been shown")
}

// It was shown in minute 20, and its receipt came back in the next.
pub fn confirmed(take message: Message, channel: Channel) -> Message {
  receipt = receipt_for(message.update, channel, 20)
  Message { ..message, status: :confirmed(receipt, 21) }
}
