import widgets/dialog
import widgets/tabs
import widgets/tooltips
import ./sound { Speaker, WebAudio }
import ./state/bench
import ./state/game
import ./views/drill_panel { DrillPanel }
import ./views/ending { EndPanel }
import ./views/ledger { Ledger }
import ./views/log_panel { LogPanel }
import ./views/notice { Notice }
import ./views/places { PlaceTabs, StackingPanel }
import ./views/plug_panel { PlugPanel }
import ./views/purse_bar { PurseBar }
import ./views/save_notice { SaveNotice }
import ./views/split_panel { SplitPanel }
import ./views/stage { Stage }
import ./views/top_bar { TopBar }
import ./views/woodpile { Woodpile }

with Speaker = WebAudio {}

view Page() {
  <div class="game dark">
    <SaveNotice/>
    <TopBar/>
    if game.current.market is some(market) { <PurseBar market={market}/> }
    <main>
      <div class="scene">
        <PlaceTabs/>
        <tabs.Panel id="places">
          <Stage/>
          <Notice/>
        </tabs.Panel>
      </div>
      <aside tabindex="-1"><Panels/></aside>
      if game.current.market is some(market) and not market.ledger.is_empty() {
        <Ledger sales={market.ledger}/>
      }
      if not game.current.split_logs.is_empty() { <Woodpile/> }
    </main>
    <dialog.ConfirmDialog/>
    <tooltips.Tooltips/>
  </div>
}

view Panels() {
  match bench.work {
    :tending(log) => <LogPanel log={log}/>
    :drilling => <DrillPanel/>
    :choosing_plugs(_, holes) => <PlugPanel holes={holes}/>
    :looking_inside(log, frame, vigor) => <SplitPanel log={log} frame={frame} vigor={vigor}/>
    :finished(left) => {
      <EndPanel/>
      if left is some(log) { <LogPanel log={log}/> }
    }
  }
  if bench.work is :tending(_) | :drilling { <StackingPanel/> }
}
