import widgets/dialog
import widgets/tabs
import widgets/tooltips
import ./state/bench
import ./state/inside
import ./state/motion
import ./views/drill_panel { DrillPanel }
import ./views/log_panel { LogPanel }
import ./views/places { PlaceTabs, StackingPanel }
import ./views/split_panel { SplitPanel }
import ./views/stage { Stage }
import ./views/top_bar { TopBar }
import ./words

live notice = match inside.frame {
  some(frame) => words.caption(frame)
  none if motion.is_suspenseful => ""
  none => bench.notice
}

view Page() {
  <div class="game dark">
    <TopBar/>
    <main>
      <div class="scene">
        <PlaceTabs/>
        <tabs.Panel id="places">
          <Stage/>
          <p class="notice" role="status">{@notice}</p>
        </tabs.Panel>
      </div>
      <aside>
        if inside.log is some(log) {
          <SplitPanel log={log}/>
        } else {
          if bench.log is some(log) { <LogPanel log={log}/> } else { <DrillPanel/> }
          <StackingPanel/>
        }
      </aside>
    </main>
    <dialog.ConfirmDialog/>
    <tooltips.Tooltips/>
  </div>
}
