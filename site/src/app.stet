import widgets/dialog
import widgets/tabs
import widgets/tooltips
import ./sound { Speaker, WebAudio }
import ./state/bench
import ./state/draft
import ./state/game
import ./state/inside
import ./views/drill_panel { DrillPanel }
import ./views/ending { EndPanel }
import ./views/ledger { Ledger }
import ./views/log_panel { LogPanel }
import ./views/notice { Notice }
import ./views/places { PlaceTabs, StackingPanel }
import ./views/plug_panel { PlugPanel }
import ./views/purse_bar { PurseBar }
import ./views/save_notice { SaveNotice }
import ./views/split_panel { SplitPanel }
import ./views/stage { Stage }
import ./views/top_bar { TopBar }
import ./views/woodpile { Woodpile }

with Speaker = WebAudio {}

view Page() {
  <div class="game dark">
    <SaveNotice/>
    <TopBar/>
    if game.current.market is some(market) { <PurseBar market={market}/> }
    <main>
      <div class="scene">
        <PlaceTabs/>
        <tabs.Panel id="places">
          <Stage/>
          <Notice/>
        </tabs.Panel>
      </div>
      <aside tabindex="-1"><Panels/></aside>
      if game.current.market is some(market) and not market.ledger.is_empty() {
        <Ledger sales={market.ledger}/>
      }
      if not game.current.split_logs.is_empty() { <Woodpile/> }
    </main>
    <dialog.ConfirmDialog/>
    <tooltips.Tooltips/>
  </div>
}

view Panels() {
  if inside.log is some(log) {
    <SplitPanel log={log}/>
  } else if draft.extra_holes is some(holes) {
    <PlugPanel holes={holes}/>
  } else if game.current.is_over() {
    <EndPanel/>
    if bench.log is some(log) { <LogPanel log={log}/> }
  } else {
    if bench.log is some(log) { <LogPanel log={log}/> } else { <DrillPanel/> }
    <StackingPanel/>
  }
}
