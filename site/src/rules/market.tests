const april = 27
const may = 28

fn on_offer(market: Market) -> List<Int> {
  List.filled_by(last_month + 1, month => month).filter(due => market.offers(due))
}

test "the village has the same nine orders every year" {
  january = each(24, 36, 48)
  orders = List.filled_by(12, index => order_in(january + index))
  expect orders.map(order => Int(order?.grams else 0))
    == [0, 0, 1000, 1500, 2000, 1000, 600, 600, 1500, 2500, 1000, 0]
  expect orders.map(order => Int(order?.coins else 0))
    == [0, 0, 40, 50, 70, 40, 30, 30, 50, 90, 40, 0]
}

test "an order is on offer for the three months before it's due, until it's taken" {
  var market = Market(april)
  expect on_offer(market) == [28, 29, 30] and market.next_due() is none
  market.take_order(30)
  market.take_order(29)
  expect on_offer(market) == [28] and market.next_due() == 29

  // These are October, November and December of year 1, and the game's last two months.
  expect [33, 34, 35, 58, 59].map(month => on_offer(Market(month))) == [[34], [], [38], [], []]
}

test "May's order is filled by 2,000 g and missed by a gram less, and the gate gets the rest" {
  (picked, to_order, to_gate, purse) = each(
    (0, 0, 0, -35),
    (1999, 0, 1999, -16),
    (2000, 2000, 0, 70),
    (2099, 2000, 99, 70),
    (2100, 2000, 100, 71),
  )

  var market = Market(april)
  market.take_order(may)
  for grams in [0, picked, 0] { market.close_month(grams) }
  [sale] = market.ledger else panic("only May has a row")
  expect sale.month == may and sale.to_order == to_order and sale.to_gate == to_gate
  expect market.purse() == purse and market.next_due() is none
}

test "grams that the gate didn't pay for aren't carried over, and an order that isn't taken gets none" {
  var market = Market(april)
  for grams in [99, 2099, 99] { market.close_month(grams) }
  expect market.ledger.map(sale => sale.coins()) == [0, 20, 0] and market.grams_sold == 2297
}

test "taking this May's order doesn't take next May's" {
  var market = Market(april)
  market.take_order(may)
  for _ in 0..12 { market.close_month(0) }
  expect market.offers(may + 12)
  for _ in 0..2 { market.close_month(0) }
  expect market.purse() == -35
}
