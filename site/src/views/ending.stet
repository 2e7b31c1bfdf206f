// How the three years went.
import ../rules/market { Market }
import ../state/bench
import ../state/game
import ../words

pub view EndPanel() {
  live grams = game.current.grams_picked()
  live best_grams = max(game.best_grams, @grams)

  <section class="panel ending">
    if game.current.market is some(market) {
      <Takings market={market} grams={@grams} best_grams={@best_grams}/>
    } else {
      <p class="hint">"Three years in the wood, and you grew"</p>
      <strong id="total">{words.weight(@grams)}</strong>
      <h2 id="rank">{words.rank_by_weight(@grams)}</h2>
      <p class="hint" id="best">"Your best is {words.weight(@best_grams)}."</p>
    }
    if game.current.places.any(place => place is not none) {
      <p class="hint">"Before you go, split your logs to see what they were hiding."</p>
    }
    <button class="primary" on.click={bench.start_over()}>"Play again"</button>
  </section>
}

view Takings(market: Market, grams: Int, best_grams: Int) {
  live purse = market.purse()
  live best_purse = max(game.best_purse else @purse, @purse)

  <p class="hint">"Three years in the wood, and your purse holds"</p>
  <strong id="total">{words.coins(@purse)}</strong>
  <h2 id="rank">{words.rank_by_purse(@purse)}</h2>
  <ul id="tally">
    <li>"Harvest " <b>{words.in_grams(grams)}</b></li>
    <li>"Orders filled " <b>"{market.orders_filled()}"</b></li>
    <li>"Orders missed " <b>"{market.orders_missed()}"</b></li>
    <li>"Forcings that gave nothing " <b>"{game.current.fruitless_forcings()}"</b></li>
  </ul>
  <p class="hint" id="best">
    "Your best purse is {words.coins(@best_purse)}, and your best harvest {words.in_grams(best_grams)}."
  </p>
}
