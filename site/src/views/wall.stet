// Every phone, in a row for each network.
import icons { Icon }
import ../city/city { Carrier }
import ../city/outage { faults_on }
import ../city/routine { PhoneState }
import ../rules/message { Message }
import ../rules/update { Channel }
import ../session
import ./marks { channel_icon, stage_icon, state_icon }
import ./outage_menu { OutageLength, OutageMenu }
import ./phone_tile { PhoneTile }

pub view Wall() {
  live waiting = session.messages.filter(message => message.is_waiting())

  <section class="panel">
    <header>
      <hgroup>
        <h2>"The phones"</h2>
        <p>
          "Updates wait while a phone's data is off. Pick one to see what the console is thinking."
        </p>
      </hgroup>
      <div class="tools">
        <OutageMenu carriers={Carrier.all}>
          <Icon name={icons.unplug}/>"Break all networks"
        </OutageMenu>
        <OutageLength/>
      </div>
    </header>
    <div>
      for carrier in Carrier.all { <CarrierRow carrier={carrier} waiting={@waiting}/> }
    </div>
    <Legend/>
  </section>
}

view CarrierRow(carrier: Carrier, waiting: [Message]) {
  live customers = session.city.customers.filter(customer => customer.carrier == carrier)
  live faults = faults_on(carrier, session.week.outages, session.now)
  live is_quiet = session.week.watch.is_quiet(carrier, session.now)
  live online = @customers.count(it => session.week.watch.is_online(it.phone, session.now))

  <div
    class="carrier"
    class.broken={not @faults.is_empty()}
    id="carrier-{carrier.name}"
    role="group"
    aria-label={carrier.label}
  >
    <div class="mast">
      <h3><Icon name={icons.radio_tower}/>{carrier.label}</h3>
      <p class="heard" class.quiet={@is_quiet}>
        if @is_quiet { "Gone quiet" } else { "{@online} online" }
      </p>
      <div class="tools">
        <OutageMenu class="small" carriers={[carrier]} aria-label="Break {carrier.label}">
          "Break"
        </OutageMenu>
        <p class="faults">
          for fault in @faults { <span class="fault">{fault.label}</span> }
        </p>
      </div>
    </div>
    <div class="phones">
      for customer in @customers {
        <PhoneTile
          customer={customer}
          pile={waiting.filter(it => it.update.phone == customer.phone)}
        />
      }
    </div>
  </div>
}

view Legend() {
  <ul class="legend">
    for state in PhoneState.all {
      <li><Icon class="state-{state.name}" name={state_icon(state)}/>{state.label}</li>
    }
    <li><Icon name={icons.cloud_off}/>"Cut off"</li>
    <li><span class="token"><Icon name={stage_icon(:packed)}/></span>"Waiting"</li>
    <li><span class="token sent"><Icon name={stage_icon(:packed)}/></span>"Sent, no receipt"</li>
    for channel in Channel.all {
      <li>
        <Icon class="toned tone-by_{channel.name}" name={channel_icon(channel)}/>
        "A {channel.name} lands"
      </li>
    }
  </ul>
}
