// What each move may do. `Yard.play` is proved against these, and no code calls them.
import ./bed_log {
  BedLog, extra_plugs_took, starts_afresh, was_forced, was_knocked, was_picked, was_plugged,
  was_weighed,
}
import ./calendar { is_frozen, last_month }
import ./drilling { is_just_plugged }
import ./fruiting { total_grams }
import ./market { is_on_offer, was_closed }
import ./vigor { Vigor, vigor_for }
import ./yard { Move, Yard }

// Waiting concerns every place, restacking and taking an order none, and any other move just the
// one that it names.
pub spec fn concerns(move: Move, place: Int) -> Bool {
  match move {
    :drill(at, _, _) | :knock(at, _) | :weigh(at) | :force(at, _) | :pick(at) | :split(at) =>
      at == place
    :add_plugs(at, _) => at == place
    :restack(_) | :take_order(_) => false
    :wait => true
  }
}

// What a move does to a place that it concerns.
pub spec fn has_its_effect(move: Move, was: BedLog?, now: BedLog?) -> Bool {
  match (move, was, now) {
    (:drill(_, timber, holes), none, some(log)) => log.timber == timber
      and log.holes == holes
      and log.extra_holes.is_empty()
      and is_just_plugged(log.wood, holes)
      and log.harvest() == 0
      and log.mushrooms.is_empty()
      and log.forcings.is_empty()
      and log.knocks_left == 5
    (:knock(_, spot), some(before), some(after)) => was_knocked(before, after, spot)
    (:weigh(_), some(before), some(after)) => was_weighed(before, after)
    (:force(_, how), some(before), some(after)) => was_forced(before, after, how)
      and after.chalk.is_empty()
      and after.knocks_left == before.knocks_left
      and after.weighings == before.weighings
      and after.grams_picked == before.harvest()
    (:pick(_), some(before), some(after)) => was_picked(before, after)
    (:add_plugs(_, holes), some(before), some(after)) => was_plugged(before, after, holes)
    (:split(_), some(_), none) => true
    (:wait, some(before), some(after)) => after.month == before.month + 1
      and after.mushrooms.is_empty()
      and after.harvest() == before.harvest()
      and after.forcings == before.forcings
      and starts_afresh(before, after)
      and extra_plugs_took(before, after)
    (:wait, none, none) => true
    else => false
  }
}

// The vigor of the next log to be drilled. The claims have their own key for the luck that shuffles
// it, so that a slip in the code's can't move both.
pub spec fn vigor_due(yard: Yard) -> Vigor {
  vigor_key = -2
  if yard.rules == 1 { :steady } else { vigor_for(yard.drillings, yard.luck.about(vigor_key)) }
}

// What a move adds to the harvest, which is all the mushrooms that were on the logs it clears.
pub spec fn picked_by(move: Move, yard: Yard) -> Int {
  match move {
    :force(place, _) | :pick(place) | :split(place) => grams_on(yard.places[place])
    :wait => yard.places.sum(place => grams_on(place))
    else => 0
  }
}

spec fn grams_on(place: BedLog?) -> Int {
  if place is some(log) { total_grams(log.mushrooms) } else { 0 }
}

pub spec fn total_picked(yard: Yard) -> Int {
  yard.places.sum(place => place?.grams_picked else 0)
    + yard.split_logs.sum(log => log.grams_picked)
}

// Only waiting sells or fines. It sells all that's been picked and isn't yet sold, including what
// it picks itself.
pub spec fn trades_as_promised(move: Move, was: Yard, now: Yard) -> Bool {
  harvest = total_picked(was) + picked_by(:wait, was)
  match (move, was.market, now.market) {
    (:wait, some(before), some(after)) =>
      was_closed(before, after, harvest - before.grams_sold) and after.grams_sold == harvest
    (:take_order(due), some(before), some(after)) =>
      after.taken == before.taken + [due] and after.ledger == before.ledger
    else => identical(now.market, was.market)
  }
}

// The rules refuse a move for these reasons, and for no others.
pub spec fn is_allowed(move: Move, yard: Yard) -> Bool {
  match move {
    :drill(place, _, _) => yard.month < last_month and yard.places[place] is none
    :knock(place, spot) => yard.places[place] is some(log)
      and (log.knocks_left > 0 or log.mark_at(spot)?.month == yard.month)
    :force(place, _) =>
      yard.places[place] is some(log) and not is_frozen(yard.month) and not log.is_resting()
    :weigh(place) | :pick(place) | :split(place) => yard.places[place] is not none
    :add_plugs(place, holes) => yard.rules >= 3
      and yard.month < last_month
      and yard.places[place] is some(log)
      and yard.month - log.drilled_in >= 3
      and log.extra_holes.is_empty()
      and holes.all_distinct(hole => hole)
      and every hole in holes { not log.holes.has(hole) }
    :restack(_) => true
    :take_order(due) => yard.market is some(market) and is_on_offer(market, due)
    :wait => yard.month < last_month
  }
}

pub spec fn bears_only_if_forced(was: BedLog?, now: BedLog?) -> Bool {
  after = now else return true
  before = was else return after.mushrooms.is_empty()
  (every mushroom in after.mushrooms { before.mushrooms.has(mushroom) })
    or was_forced(before, after, :thump)
    or was_forced(before, after, :soak)
}
