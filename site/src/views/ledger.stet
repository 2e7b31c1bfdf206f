// A table of each month that had a sale or a fine.
import fields
import extra/data_table
import ../rules/calendar { first_month, last_month }
import ../rules/market { Sale }
import ../words

data Entry { month: Text, note: Text, picked: Int, order: Int, gate: Int, coins: Int }

Entry is fields.Fields

// A table with no pages has columns of fixed widths, which a phone would cut short.
const one_page = data_table.Query { page_size: last_month - first_month }

fn entry_for(sale: Sale) -> Entry {
  Entry {
    month: words.date(sale.month),
    note: match sale.delivery {
      :no_order => ""
      :filled(order) => "The {order.buyer} paid {sale.order_coins}"
      :missed(_) => "Fined {-sale.order_coins}"
    },
    picked: sale.picked,
    order: sale.to_order,
    gate: sale.to_gate,
    coins: sale.coins(),
  }
}

pub view Ledger(sales: [Sale]) {
  live entries = sales.map(entry_for)
  live columns = [
    data_table.column("month", "Month", sortable: false),
    data_table.column("picked", "Picked", sortable: false, numeric: true),
    data_table.column("order", "Order", sortable: false, numeric: true),
    data_table.column("gate", "Gate", sortable: false, numeric: true),
    data_table.column("coins", "Coins", sortable: false, numeric: true),
  ]
  live table = data_table.table(@entries, entry => entry.month, @columns, one_page)

  <section class="panel ledger">
    <h3>"The ledger"</h3>
    <data_table.Table table={@table} label="Ledger" cards={false} class="compact">
      view cell(entry, field) {
        match field {
          "month" => {
            "{entry.month} " <small>{entry.note}</small>
          }
          "picked" => "{words.in_grams(entry.picked)}"
          "order" => "{words.in_grams(entry.order)}"
          "gate" => "{words.in_grams(entry.gate)}"
          else => "{words.number(entry.coins)}"
        }
      }
    </data_table.Table>
  </section>
}
