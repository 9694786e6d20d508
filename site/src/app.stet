import widgets/tooltips { Tooltips }
import ./views/chart { Chart }
import ./views/controls { Controls }
import ./views/figures { Figures }
import ./views/machines { Machines }
import ./views/top_bar { TopBar }

view Page() {
  <div class="dark">
    <TopBar/>
    <main class="console">
      <Figures/>
      <div class="deck">
        <Machines/>
        <Controls/>
        <Chart/>
      </div>
    </main>
    <Tooltips/>
  </div>
}
