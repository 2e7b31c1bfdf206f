// The village's list of orders, from which the player takes them.
import fields
import extra/data_table
import widgets/dialog
import ../rules/calendar { Month, last_month }
import ../rules/market { Market, grams_per_coin }
import ../rules/orders { Order }
import ../state/bench

// `due` is the next month that the order comes round, which may be after the game's end.
data Entry { due: Int, month: Text, buyer: Text, grams: Int, coins: Int }

Entry is fields.Fields

fn entry_for(order: Order, now: Month) -> Entry {
  Entry {
    due: now + (Int(order.due) - now).floor_mod(12),
    month: order.due.label,
    buyer: "The {order.buyer}",
    grams: order.grams,
    coins: order.coins,
  }
}

pub view OrdersButton(market: Market) {
  var is_open = false

  <button class="small opener" on.click={@is_open = true}>"Orders"</button>
  if @is_open {
    <dialog.Dialog class="order-book" aria-label="The village’s orders" on.close={@is_open = false}>
      <h2 tabindex="-1" autofocus>"The village’s orders"</h2>
      <p>
        "These come every year. Take any that’s due in the next three months. You can’t give it back, and if that month’s crop falls short, you’re fined half its pay. The gate only pays a coin for {grams_per_coin} g."
      </p>
      <OrderTable market={market} on.refuse={@is_open = false}/>
      <button class="primary" on.click={@is_open = false}>"Back to the logs"</button>
    </dialog.Dialog>
  }
}

// The list has to close if an order is refused, since it covers the message that says why.
view OrderTable(market: Market, on.refuse) {
  live entries =
    Order.all.map(order => entry_for(order, market.month)).sorted_by(entry => entry.due)
  live columns = [
    data_table.column("month", "Due", sortable: false),
    data_table.column("grams", "Grams", sortable: false, numeric: true),
    data_table.column("coins", "Coins", sortable: false, numeric: true),
    data_table.actions_column("Take", width: 84),
  ]
  live table = data_table.table(@entries, entry => "{entry.due}", @columns)

  <data_table.Table table={@table} label="Orders" cards={false} class="compact">
    view cell(entry, field) {
      match field {
        "month" => {
          "{entry.month} " <small>{entry.buyer}</small>
        }
        "grams" => "{entry.grams.with_commas()}"
        "coins" => "{entry.coins}"
        else => if Month.of(entry.due) is some(due) {
          <Offer market={market} due={due} month={entry.month} on.refuse={on.refuse()}/>
        } else {
          <small>"After the end"</small>
        }
      }
    }
  </data_table.Table>
}

view Offer(market: Market, due: Month, month: Str, on.refuse) {
  live is_taken = market.taken.has(due)

  if @is_taken or market.offers(due) {
    // It's one button before and after, so that the keyboard keeps its place.
    <button
      class="small"
      aria-label={if @is_taken { "{month}’s order is taken" } else { "Take {month}’s order" }}
      aria-disabled={@is_taken}
      on.click={if not @is_taken and not bench.take_order(due) { on.refuse() }}
    >
      if @is_taken { "Taken" } else { "Take" }
    </button>
  } else {
    <small>
      if due == market.month { "Too late" } else { "Not yet" }
    </small>
  }
}
