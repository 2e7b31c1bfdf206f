// The proof that rules 3 change nothing but adding plugs. Only claims use anything here.
import ./bed_log { BedLog }
import ./calendar { Weather, last_month }
import ./climate { Stacking }
import ./market { Market }
import ./refusal { Refusal }
import ./yard { Move, Yard, as_if_under_rules_3, place_count }

// Any move but adding plugs is allowed under rules 3 just when it is under rules 2, and does the
// same.
pub fn rules_2_and_3_agree(take older: Yard, move: Move) -> ProofOnly<Bool> {
  require older.rules == 2, move is not :add_plugs(_, _)
  claim result

  var newer = as_if_under_rules_3(older)
  var refusals: [Refusal?; 2] = [none, none]
  older.play(move) catch refusal { refusals[0] = refusal }
  newer.play(move) catch refusal { refusals[1] = refusal }
  if move == :wait {
    prove identical(newer.market, older.market)
    prove every place in 0..place_count { identical(newer.places[place], older.places[place]) }
    prove identical(newer.places, older.places)
  }

  // Taking the moves one at a time keeps each search short.
  prove identical(newer, as_if_under_rules_3(older)) by { cases move }
  proof_only(refusals[0] == refusals[1] and identical(newer, as_if_under_rules_3(older)))
}

// What a month does to each log and to the market doesn't depend on the number of the rules.
pub spec fn passes_as_under_any_rules(was: Yard, now: Yard) -> Bool {
  (every place in 0..place_count {
    if was.places[place] is some(before) and now.places[place] is some(after) {
      identical(after, a_month_later(before, was.weather(), was.stacking))
    }
  })
    and if was.market is some(before) and now.market is some(after) {
      identical(after, closed(before, was.grams_to_sell()))
    }
}

// A claim can't make a call that edits, so these two make it on a copy.
fn a_month_later(take log: BedLog, weather: Weather, stacking: Stacking) -> BedLog {
  require log.month < last_month

  log.pass_month(weather, stacking)
  log
}

fn closed(take market: Market, crop: Int) -> Market {
  market.close_month(crop)
  market
}
