import widgets/tabs
import ./state/bench
import ./views/drill_panel { DrillPanel }
import ./views/places { PlaceTabs, StackingPanel }
import ./views/stage { Stage }
import ./views/top_bar { TopBar }

view Page() {
  <div class="game dark">
    <TopBar/>
    <main>
      <div class="scene">
        <PlaceTabs/>
        <tabs.Panel id="places">
          <Stage/>
          <p class="notice" role="status">{bench.notice}</p>
        </tabs.Panel>
      </div>
      <aside>
        if bench.log is none { <DrillPanel/> }
        <StackingPanel/>
      </aside>
    </main>
  </div>
}
