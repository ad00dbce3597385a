// One phone, from the console's side and from its owner's.
import icons { Icon }
import ../session
import ./habit_chart { HabitChart }
import ./lock_screen { LockScreen }
import ./marks { state_icon }
import ./queue { Queue }

pub view Inspector() {
  live customer = session.city.customers[session.selected_phone]
  live state = @customer.diary.at(session.now)

  <aside class="panel" id="inspector" aria-label="The chosen phone">
    <header>
      <hgroup>
        <h2>"{@customer.name} in {@customer.area}"</h2>
        <p>"{@customer.carrier.label} · {@customer.routine.label}"</p>
      </hgroup>
      <span class="badge state-{@state.name}"><Icon name={state_icon(@state)}/>{@state.label}</span>
    </header>
    <HabitChart customer={@customer}/>
    <Queue customer={@customer}/>
    <LockScreen customer={@customer}/>
  </aside>
}
