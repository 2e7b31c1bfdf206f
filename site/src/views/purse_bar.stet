// The purse and the next order, which stay at the top of the window.
import ../rules/calendar { month_of_year }
import ../rules/market { Market }
import ../state/crops
import ../words
import ./order_book { OrdersButton }

pub view PurseBar(market: Market) {
  <section class="purse-bar" aria-label="Purse and next order">
    <p class="purse">
      <span>"Purse "</span><strong id="purse">{words.number(market.purse())}</strong>
    </p>
    if market.taken_order(market.month) is some(order) {
      <p id="next-order" class.short={crops.grams_to_sell < order.grams}>
        <span>"Due now, for the {order.buyer}: "</span>
        <b>"{words.in_grams(crops.grams_to_sell)} toward {order.grams.with_commas()}"</b>
      </p>
    } else if market.next_due() is some(due) and market.taken_order(due) is some(order) {
      <p id="next-order">
        <span>"{month_of_year(due).label}, for the {order.buyer}: "</span>
        <b>"{words.in_grams(order.grams)} for {words.coins(order.coins)}"</b>
      </p>
    } else {
      <p id="next-order"><span>"No order to fill"</span></p>
    }
    <OrdersButton market={market}/>
  </section>
}
