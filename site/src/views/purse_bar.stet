// The purse and the next order, which stay at the top of the window.
import ../rules/calendar { month_of_year }
import ../rules/fruiting { weight_of }
import ../rules/market { Market }
import ../state/bench
import ../state/game
import ../state/motion
import ../words
import ./order_book { OrdersButton }

pub view PurseBar(market: Market) {
  // A crop isn't given away before it has come up.
  live unseen = if motion.is_suspenseful and bench.log is some(log) {
    weight_of(log.mushrooms)
  } else {
    0
  }

  live grams = game.current.grams_to_sell() - @unseen

  <section class="purse-bar" aria-label="Purse and next order">
    <p class="purse">
      <span>"Purse "</span><strong id="purse">{words.number(market.purse())}</strong>
    </p>
    if market.taken_order(market.month) is some(order) {
      <p id="next-order" class.short={@grams < order.grams}>
        <span>"Due now, for the {order.buyer}: "</span>
        <b>"{words.in_grams(@grams)} toward {order.grams.with_commas()}"</b>
      </p>
    } else if market.next_due() is some(due) and market.taken_order(due) is some(order) {
      <p id="next-order">
        <span>"{month_of_year(due).label}, for the {order.buyer}: "</span>
        <b>"{words.in_grams(order.grams)} for {words.coins(order.coins)}"</b>
      </p>
    } else {
      <p id="next-order"><span>"No order to fill"</span></p>
    }
    <OrdersButton market={market}/>
  </section>
}
