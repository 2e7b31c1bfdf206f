// Confirming or canceling the plugs that are being added to a log.
import icons { Icon }
import ../rules/drilling { Hole }
import ../state/bench
import ../words

pub view PlugPanel(holes: [Hole]) {
  // "More plugs" can be far below the log, so this goes back up to where the log and this panel
  // both show.
  task show_the_log {
    for id in ["top-bar", "bench", "plug-panel"] { Window.scroll_into_view(id) }
  }

  <section class="panel" id="plug-panel">
    <div class="heading">
      <h2>"Extra plugs"</h2>
      <span class="hint" id="plugs">{words.plugs_left(holes)}</span>
    </div>
    <p class="hint">"They only take in untouched wood, and a log can have them just once."</p>
    <div class="answers">
      <button on.click={bench.go_back()}>"Cancel"</button>
      <button class="primary" disabled={holes.is_empty()} on.click={bench.add_plugs()}>
        <Icon name={icons.drill}/>"Add plugs"
      </button>
    </div>
  </section>
}
