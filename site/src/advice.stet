// A nudge toward what to do next. It goes only by what the player has already seen, and never by
// what's hidden in a log.
import ./rules/bed_log { BedLog }
import ./rules/calendar { first_month, is_frozen }
import ./rules/forecast { seem_alike }
import ./rules/yard { Move, Place, Yard, place_count }

const nearly_spent_percent = 85

// On a phone there's only room for two lines of these under a message, which is some 110 letters.
const order_is_due =
  "An order is due this month. Every log’s crop counts toward it, and a soak gives more."

const wait_for_spring = "Nothing grows in the frost. Wait for spring."
const last_crop = "This is the last month for a crop, so hold nothing back."

const nearly_spent =
  "There’s little left to eat in this log. Once its food is gone, split it and start another."

// These take the place of the advice while the player is looking inside, or choosing plugs.
pub const about_borders =
  "Black lines are the borders where two fungi met. Press Replay to watch the log’s life."

pub const choose_holes = "Press the log to choose the holes for your new plugs."

// These are the first month's lessons.
const knock_first = "Your grandmother left you this log, with shiitake hidden inside. Is it ready to fruit? Press the bark to knock on it."
const knock_more = "One spot can mislead you. Try a few more."
const thump_it = "If the gauge of food is well past its notch, give the log a thump."
const weigh_it = "Now weigh it, for a forecast of what a thump or a soak would give."

const promise_it =
  "Is that enough for an order? Press Orders to promise a crop. A missed one is fined."

const startle_it =
  "Startle this log in the order’s month. A forecast is only a guess, and a soak is surer."

const startle_and_drill = startle_it + " Now fill an empty place."
const drill_more = "There’s room for more logs. Choose an empty place above, and drill one."

const wait_for_autumn =
  "The stack is full. Wait until autumn, and then knock to hear how it’s coming on."

const about_orders =
  "Each month’s crop is sold when you wait. An order pays far more than the gate, so press Orders."

const about_vigor =
  "Your new logs are slow, steady or lively. Wait, and then knock and weigh to tell which is which."

pub fn advice(yard: Yard, place: Place) -> Str {
  // A thump gives the smaller crop, so where there are orders it's never named without the soak.
  claim if yard.market is not none and (result.contains("thump") or result.contains("Thump")) {
    result.contains("soak")
  }

  claim if yard.unmet_order() is not none { result.contains("a soak gives more") }

  // Whoever has promised a crop on the first forecast is warned, whatever else they've done.
  claim if yard.month == first_month
      and yard.market is some(market)
      and not market.taken.is_empty()
      and not market.taken.has(first_month)
      and yard.places[place] is some(log)
      and is_examined_heirloom(log) {
    result.contains("only a guess") and result.contains("a soak is surer")
  }

  if yard.unmet_order() is not none { return order_is_due }
  if yard.is_over() { return "" }
  log = yard.places[place] else return ""
  if not log.mushrooms.is_empty() { return "" }
  if yard.month == first_month { return first_lesson(yard, log) }
  if is_frozen(yard.month) { return wait_for_spring }
  if yard.months_left() == 1 { return last_crop }
  percent_eaten = log.weighings.last()?.percent_eaten else 0
  if percent_eaten >= nearly_spent_percent { nearly_spent } else { "" }
}

spec fn is_examined_heirloom(log: BedLog) -> Bool {
  log.drilled_in < first_month
    and log.chalk.size >= 3
    and not log.weighings.is_empty()
    and log.forcings.is_empty()
    and log.mushrooms.is_empty()
}

// How far the player has got with Grandmother's oak. They're done with it once they've startled it,
// and for as long as another log is on the bench.
type Progress = untouched | barely_knocked | knocked | weighed | done

fn progress_with(log: BedLog) -> Progress {
  if not log.is_heirloom() or not log.forcings.is_empty() { return :done }
  match log.chalk.size {
    0 => :untouched
    1 | 2 => :barely_knocked
    _ if log.weighings.is_empty() => :knocked
    else => :weighed
  }
}

fn first_lesson(yard: Yard, log: BedLog) -> Str {
  (progress, has_room) = (progress_with(log), yard.places.any(place => place is none))
  if not yard.offers(:orders) { return lesson_without_orders(progress, has_room) }
  has_promised = yard.market is some(market) and not market.taken.is_empty()
  lesson_with_orders(progress, has_room, has_promised)
}

fn lesson_without_orders(progress: Progress, has_room: Bool) -> Str {
  match progress {
    :untouched => knock_first
    :barely_knocked => knock_more
    :knocked | :weighed => thump_it
    :done if has_room => drill_more
    :done => wait_for_autumn
  }
}

fn lesson_with_orders(progress: Progress, has_room: Bool, has_promised: Bool) -> Str {
  // The claims of `advice` need these.
  claim if result.contains("thump") or result.contains("Thump") { result.contains("soak") }
  claim if progress == :weighed and has_promised {
    result.contains("only a guess") and result.contains("a soak is surer")
  }

  match progress {
    :untouched => knock_first
    :barely_knocked => knock_more
    :knocked => weigh_it
    :weighed if not has_promised => promise_it
    :weighed if has_room => startle_and_drill
    :weighed => startle_it
    :done if has_room => drill_more
    :done if not has_promised => about_orders
    :done => about_vigor
  }
}

// Two yards that have looked and sounded the same get the same advice.
pub proof fn advice_keeps_secrets(a: Yard, b: Yard, place: Place) {
  require a.month == b.month, identical(a.market, b.market), a.grams_to_sell() == b.grams_to_sell()
  require every at in 0..place_count {
    match (a.places[at], b.places[at]) {
      (some(one), some(other)) => seem_alike(one, other)
      (none, none) => true
      else => false
    }
  }

  claim advice(a, place) == advice(b, place)
}

test "under rules 1, the first month leads the player from a knock to a full stack" {
  var yard = Yard(1, 1)
  expect advice(yard, 0).starts_with("Your grandmother")
  yard.play(:knock(0, 1))
  expect advice(yard, 0).starts_with("One spot")
  for spot in [2, 3] { yard.play(:knock(0, spot)) }
  expect advice(yard, 0).starts_with("If the gauge")
  yard.play(:force(0, :thump))
  expect advice(yard, 0) == ""
  yard.play(:pick(0))
  expect advice(yard, 0).starts_with("There’s room")
  for place in 1..4 { yard.play(:drill(place, :oak, [0])) }
  expect advice(yard, 3).starts_with("The stack is full")
}

test "the first month teaches the forecast, orders and vigor, and an order is pointed out when due" {
  var yard = Yard(9, 2)
  for spot in [1, 2, 3] { yard.play(:knock(0, spot)) }
  expect advice(yard, 0).starts_with("Now weigh it")
  yard.play(:weigh(0))
  expect advice(yard, 0).starts_with("Is that enough for an order?")
  yard.play(:take_order(28))
  expect advice(yard, 0).starts_with("Startle this log")
  for place in 1..4 { yard.play(:drill(place, :oak, [0])) }
  expect advice(yard, 0).ends_with("a soak is surer.") and advice(yard, 3) == about_vigor
  yard.play(:wait)
  expect advice(yard, 3).starts_with("An order is due")
  yard.play(:force(0, :thump))
  expect advice(yard, 3) == ""
}

test "an order that's still short is pointed out over standing mushrooms, and at an empty place" {
  var yard = Yard(0, 3)
  for move in [Move.take_order(28), :wait, :force(0, :thump)] { yard.play(move) }
  expect advice(yard, each(0, 1)).starts_with("An order is due")
}

test "a player who thumps at once still hears of orders" {
  var yard = Yard(9, 2)
  yard.play(:force(0, :thump))
  for place in 1..4 { yard.play(:drill(place, :oak, [0])) }
  expect advice(yard, 3).ends_with("press Orders.")
}

test "a spent log is only pointed out once it has been weighed" {
  var yard = Yard(1, 1)
  for _ in 0..17 { yard.play(:wait) }
  yard.play(:force(0, :soak))
  yard.play(:pick(0))
  expect advice(yard, 0) == ""
  yard.play(:weigh(0))
  expect advice(yard, 0).starts_with("There’s little left")
}
