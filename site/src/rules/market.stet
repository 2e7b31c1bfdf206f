// The orders that the player has taken, and what each month's mushrooms were sold for.
import ./calendar { Month, last_month }
import ./orders { Order, order_in, terms_in }

pub const months_ahead = 3
pub const grams_per_coin = 100

pub type Delivery = no_order | filled(Order) | missed(Order)

// A row of the ledger. A fine makes `order_coins` negative.
pub data Sale {
  month: Month,
  picked: Size,
  delivery: Delivery,
  to_order: Size,
  to_gate: Size,
  order_coins: Int,
  gate_coins: Size,
}

pub fn Sale.coins(self) -> Int { @order_coins + @gate_coins }

// A taken order gets exactly its weight and pays in full, or gets nothing and costs half its pay.
// Every other gram goes to the gate, which pays for each full hundred.
spec fn is_fair(sale: Sale, is_taken: Bool) -> Bool {
  sale.to_order + sale.to_gate == sale.picked
    and sale.gate_coins * 100 <= sale.to_gate < sale.gate_coins * 100 + 100
    and if is_taken and terms_in(sale.month) is some((grams, coins)) {
      if sale.picked >= grams {
        sale.delivery is :filled(_) and sale.to_order == grams and sale.order_coins == coins
      } else {
        sale.delivery is :missed(_) and sale.to_order == 0 and sale.order_coins * 2 == -coins
      }
    } else {
      sale.delivery == :no_order and sale.to_order == 0 and sale.order_coins == 0
    }
}

pub type Market {
  pub readonly month: Month,
  // Each order that has been taken is known by the month in which it's due.
  pub readonly taken: List<Month> = [],
  pub readonly ledger: List<Sale> = [],
  pub readonly grams_sold: Int = 0,
}
  claim @grams_sold == @ledger.sum(sale => sale.picked)

  // No month is in the ledger twice, or before it has ended.
  claim every later in 0..@ledger.size {
    every earlier in 0..later { @ledger[earlier].month < @ledger[later].month }
  }

  claim every sale in @ledger { sale.month < @month }
  claim every sale in @ledger { is_fair(sale, @taken.has(sale.month)) }

  // No taken order is forgotten.
  claim every due in @taken {
    terms_in(due) is not none and (due >= @month or any sale in @ledger { sale.month == due })
  }

  // An order can't be given back.
  claim every method {
    every due in old @taken { @taken.has(due) }
  }

pub fn Market.new(month: Month) -> Market {
  claim result.month == month and result.taken.is_empty() and result.ledger.is_empty()

  Market { month }
}

spec fn takings(ledger: [Sale]) -> Int { ledger.sum(sale => sale.order_coins + sale.gate_coins) }

// The purse isn't stored, so it can't disagree with the ledger.
pub fn Market.purse(self) -> Int {
  claim result == takings(@ledger)

  @ledger.sum(sale => sale.coins())
}

pub fn Market.orders_filled(self) -> Size { @ledger.count(sale => sale.delivery is :filled(_)) }

pub fn Market.orders_missed(self) -> Size { @ledger.count(sale => sale.delivery is :missed(_)) }

pub fn Market.taken_order(self, due: Month) -> Order? {
  if @taken.has(due) { order_in(due) } else { none }
}

// The month of the next order to be delivered, which may be this one.
pub fn Market.next_due(self) -> Month? { @taken.filter(due => due >= @month).min() }

pub spec fn is_on_offer(market: Market, due: Month) -> Bool {
  due - market.month is 1 | 2 | 3 and terms_in(due) is not none and not market.taken.has(due)
}

pub fn Market.offers(self, due: Month) -> Bool {
  claim result == is_on_offer(self, due)

  @month < due <= @month + months_ahead and order_in(due) is not none and not @taken.has(due)
}

pub fn Market.take_order(edit self, due: Month) {
  proved require is_on_offer(self, due)
  claim @taken == old @taken + [due] and @ledger == old @ledger and @month == old @month

  @taken.push(due)
}

// What would come of ending this month with these grams picked.
pub fn Market.sale_of(self, picked: Size) -> Sale {
  claim result.month == @month and result.picked == picked and is_fair(result, @taken.has(@month))

  (delivery, to_order, order_coins): (Delivery, Size, Int) = match @taken_order(@month) {
    none => (:no_order, 0, 0)
    some(order) if picked >= order.grams => (:filled(order), order.grams, order.coins)
    some(order) => (:missed(order), 0, -order.fine())
  }

  to_gate = picked - to_order
  gate_coins = to_gate / grams_per_coin
  Sale { month: @month, picked, delivery, to_order, to_gate, order_coins, gate_coins }
}

// The ledger has one more row, with all that was picked, unless there was nothing to sell or fine.
pub spec fn was_closed(before: Market, after: Market, picked: Int) -> Bool {
  after.month == before.month + 1
    and after.taken == before.taken
    and if picked > 0 or before.taken.has(before.month) {
      after.ledger.last() is some(sale)
        and after.ledger == before.ledger + [sale]
        and sale.month == before.month
        and sale.picked == picked
    } else {
      after.ledger == before.ledger
    }
}

pub fn Market.close_month(edit self, picked: Size) {
  require @month < last_month
  claim was_closed(old self, self, picked)
  claim @grams_sold == old @grams_sold + picked

  // Only a broken promise ever costs the player anything, and nothing is paid for nothing.
  claim if takings(@ledger) < takings(old @ledger) {
    @taken.has(old @month) and terms_in(old @month) is some((grams, _)) and picked < grams
  }

  claim if picked == 0 { takings(@ledger) <= takings(old @ledger) }

  sale = @sale_of(picked)
  if picked > 0 or sale.delivery != :no_order { @ledger.push(sale) }
  @grams_sold += picked
  @month += 1
}
