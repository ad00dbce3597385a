// The controls that break a network, and mend it.
import widgets/menus
import ../city/city { Carrier }
import ../city/outage { Fault, faults_on }
import ../rules/clock { hour, span_text }
import ../session

var outage_minutes: Size = 3 * hour

pub view OutageLength() {
  <select aria-label="Length of an outage" value={edit @outage_minutes}>
    for hours in [1, 3, 6, 12] {
      <option value={hours * hour}>"for {span_text(hours * hour)}"</option>
    }
  </select>
}

pub view OutageMenu(carriers: List<Carrier>, children: view(), ...button) {
  <menus.Menu disabled={session.week.is_over()} ...>
    view label() { children() }
    for fault in Fault.all {
      <menus.MenuItem
        aria-label={fault.label}
        disabled={carriers.all(it => faults_on(it, session.week.outages, session.now).has(fault))}
        on.click={session.start_outage(carriers, fault, @outage_minutes)}
      >
        <span class="choice">
          "{fault.label} for {span_text(@outage_minutes)}"
          <br/> <span class="hint">{fault.effect}</span>
        </span>
      </menus.MenuItem>
    }
    for index, outage in session.week.outages key index {
      if outage.covers(session.now) and carriers.any(it => outage.carriers.has(it)) {
        <menus.MenuItem on.click={session.end_outage(index)}>
          "End now: {outage.title()}"
        </menus.MenuItem>
      }
    }
  </menus.Menu>
}
