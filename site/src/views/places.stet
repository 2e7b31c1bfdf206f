// The four places in the stack, and the way that they're stacked.
import widgets/tabs
import ../rules/climate { Stacking }
import ../rules/yard { Place }
import ../state/bench
import ../state/crops
import ../state/game
import ../words

const places: List<Int> = [0, 1, 2, 3]

// A split log isn't in any place, so no tab is selected while one is open.
const no_place = -1

pub view PlaceTabs() {
  <tabs.Tabs
    id="places"
    class="places"
    aria-label="Logs"
    items={places}
    selected={if bench.work is :looking_inside(..) { no_place } else { Int(bench.place) }}
    on.select={bench.choose(value)}
  >
    view label(place) {
      <b class="place-number">"{place + 1}"</b>
      if game.current.places[place] is some(log) {
        <span class="place-name">
          <span class="wide-only">{words.log_name(log)}</span>
          <span class="narrow-only">{log.timber.label}</span>
          <small>{words.age(log)}</small>
          if crops.glance(place) is some(seen) {
            <span class="glance" class.crop={seen is :crop(_)}>{words.glance(seen)}</span>
          }
        </span>
      } else {
        <span class="place-name">"Empty"<small>"Room for a log"</small></span>
      }
    }
  </tabs.Tabs>
}

pub view StackingPanel() {
  <section class="panel">
    <div class="heading">
      <h3>"Stacking"</h3>
      <div class="segmented" role="group" aria-label="Stacking">
        for stacking in Stacking.all {
          <button
            aria-pressed={stacking == game.current.stacking}
            on.click={bench.restack(stacking)}
          >
            {stacking.label}
          </button>
        }
      </div>
    </div>
    <p class="hint">{words.about_stacking(game.current.stacking)}</p>
  </section>
}
