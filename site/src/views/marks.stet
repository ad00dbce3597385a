// The icons and small pieces that several views share.
import icons { Drawing }
import ../city/routine { PhoneState }
import ../rules/update { Channel, Stage }
import ../simulation/tally { Tally }

pub table stage_icon(stage: Stage) -> Drawing {
  :accepted   => icons.shopping_basket
  :packed     => icons.package
  :on_the_way => icons.bike
  :arriving   => icons.bell_ring
  :delivered  => icons.house
}

pub table state_icon(state: PhoneState) -> Drawing {
  :online      => icons.wifi
  :data_off    => icons.moon
  :out_of_data => icons.wifi_off
  :dead        => icons.battery_low
}

pub table channel_icon(channel: Channel) -> Drawing {
  :push => icons.zap
  :text => icons.message_square_text
}

pub fn naira(amount: Int) -> Text { "₦{amount.with_commas()}" }

pub fn percent_text(tally: Tally) -> Text {
  if tally.percent_useful() is some(percent) { "{percent}%" } else { "–" }
}
