import widgets/tabs
import ./state/bench
import ./views/places { PlaceTabs, StackingPanel }
import ./views/stage { Stage }
import ./views/top_bar { TopBar }

view Page() {
  <div class="game dark">
    <TopBar/>
    <main>
      <div class="scene">
        <PlaceTabs/>
        <tabs.Panel id="places"><Stage/></tabs.Panel>
        <p class="notice" role="status">{bench.notice}</p>
      </div>
      <aside><StackingPanel/></aside>
    </main>
  </div>
}
