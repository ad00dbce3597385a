import widgets/tooltips
import ./views/comparison { Comparison }
import ./views/figures { Figures }
import ./views/inspector { Inspector }
import ./views/outage_reports { OutageReports }
import ./views/timeline { Timeline }
import ./views/top_bar { TopBar }
import ./views/wall { Wall }

view Page() {
  <div class="dark">
    <TopBar/>
    <main>
      <Figures/>
      <div class="beside">
        <div class="stack">
          <Wall/>
          <Timeline/>
        </div>
        <Inspector/>
      </div>
      <div class="beside">
        <Comparison/>
        <OutageReports/>
      </div>
    </main>
    <tooltips.Tooltips/>
  </div>
}
