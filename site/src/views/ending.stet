// How the three years went.
import ../state/bench
import ../state/game
import ../words

pub view EndPanel() {
  live grams = game.current.grams_picked()

  <section class="panel ending">
    <p class="hint">"Three years in the wood, and you grew"</p>
    <strong id="total">{words.weight(@grams)}</strong>
    <h2 id="rank">{words.rank(@grams)}</h2>
    <p class="hint" id="best">"Your best is {words.weight(max(game.best_grams, @grams))}."</p>
    if game.current.places.any(place => place is not none) {
      <p class="hint">"Before you go, split your logs to see what they were hiding."</p>
    }
    <button class="primary" on.click={bench.start_over()}>"Play again"</button>
  </section>
}
