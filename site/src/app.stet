import ./views/figures { Figures }
import ./views/inspector { Inspector }
import ./views/top_bar { TopBar }
import ./views/wall { Wall }

view Page() {
  <div class="dark">
    <TopBar/>
    <main>
      <Figures/>
      <div class="beside">
        <div class="stack">
          <Wall/>
        </div>
        <Inspector/>
      </div>
    </main>
  </div>
}
