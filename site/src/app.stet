import widgets/shortcuts
import widgets/tooltips
import ./city/network { Network }
import ./rules/outbox { Outbox }
import ./session
import ./simulation/week { Week }
import ./views/budget_slider { SliderSurroundings }
import ./views/commands { commands, perform }
import ./views/comparison { Comparison }
import ./views/figures { Figures }
import ./views/inspector { Inspector }
import ./views/outage_reports { OutageReports }
import ./views/overlays { OverlayDialog }
import ./views/timeline { Timeline }
import ./views/top_bar { TopBar }
import ./views/verdict { Verdict }
import ./views/wall { Wall }

// No handler or task confirms a message, except with a receipt that the network has brought back.
claim before Outbox.confirm(_, receipt, _) {
  any Network.advance returned receipts { receipts.has(receipt) }
}

// Nothing in the session can move the budget, apart from the function that the slider and "Use
// this" call. The same goes for the texting rules.
claim never uses Week.set_daily_limit except [session.set_daily_limit]
claim never uses Week.set_rules except [session.set_rules]

view Page() {
  var listener = shortcuts.Listener()

  <SliderSurroundings
    class="dark"
    on.keydown={if @listener.press(event, commands) is some(shortcut) { perform(shortcut) }}
  >
    <TopBar/>
    <main>
      if session.week.is_over() { <Verdict/> }
      <Figures/>
      <div class="beside">
        <div class="stack">
          <Wall/>
          <Timeline key={session.restarts}/>
        </div>
        <Inspector/>
      </div>
      <div class="beside">
        <Comparison/>
        <OutageReports/>
      </div>
    </main>
    if session.overlay is some(overlay) { <OverlayDialog overlay={overlay}/> }
    <tooltips.Tooltips/>
  </SliderSurroundings>
}
