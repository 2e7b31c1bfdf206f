// Which log the player is working on, and what they do to it.
import widgets/dialog
import ../rules/bed_log { BedLog }
import ../rules/calendar { Month }
import ../rules/climate { Stacking }
import ../rules/drilling { Hole, Holes }
import ../rules/forcing { Force }
import ../rules/fruiting { weight_of }
import ../rules/knock { Spot }
import ../rules/orders { order_in }
import ../rules/vigor { months_to_tell }
import ../rules/yard { Move, Place }
import ../sound
import ../words
import ./draft
import ./game
import ./inside
import ./motion

pub var place: Place = 0

// A sentence or two about what has just happened.
pub var notice = ""

pub live log: BedLog? = game.current.places[@place]

pub fn choose(chosen: Place) {
  @place = chosen
  @notice = ""
  motion.stop()
  inside.close()
  draft.drop_extra()
}

// The game has been replaced, so nothing that was under way still makes sense.
pub fn clear() {
  split.stop()
  wait.stop()
  choose(0)
}

// Makes a move, or else says why it can't be made and returns false.
fn attempt(move: Move) -> Bool {
  outcome = game.play(move)
  @notice = match outcome {
    :made => ""
    :refused(reason) => words.refusal(reason)
    :overtaken => words.overtaken
  }

  outcome == :made
}

pub action wait(months: Int) {
  skip if running

  if game.current.unmet_order() is some(order) {
    cost = words.shortfall(order, game.current.grams_to_sell())
    if not await is_sure("Miss the {order.buyer}’s order?", cost, "Wait anyway") { return }
  }

  choose(@place)
  (start, picked_before) = (game.current.month, game.current.grams_picked())
  for _ in 0..min(months, game.current.months_left()) {
    if not attempt(:wait) { return }

    // A new month has no crop yet, so this stops at every taken order.
    if game.current.unmet_order() is not none { break }
  }

  picked = game.current.grams_picked() - picked_before
  if game.current.market is some(market) {
    // Of the months that have passed, only the first can have had a crop or an order.
    if market.ledger.last() is some(sale) and sale.month == start { @notice = words.sale(sale) }
  } else if picked > 0 {
    @notice = "You picked the {words.weight(picked)} that was still on the logs."
  }
}

// Returns false if the order couldn't be taken.
pub fn take_order(due: Month) -> Bool {
  // A split log's caption would hide the message.
  inside.close()
  if not attempt(:take_order(due)) { return false }
  @notice = words.promise(order_in(due) else panic("only a real order can be taken"))
  true
}

pub fn restack(stacking: Stacking) {
  if game.play(:restack(stacking)) == :overtaken { @notice = words.overtaken }
}

pub fn toggle_hole(hole: Hole) {
  @notice = if draft.toggle(hole) { "" } else { "All eight plugs are in. Take one out to move it." }
}

pub fn drill() {
  holes = Holes.of(draft.holes) else return
  if attempt(:drill(@place, draft.timber, holes)) {
    @notice = "Plugged and waxed. Now the fungus needs some warm months to spread."
  }
}

pub fn choose_more_plugs() {
  choose(@place)
  draft.begin_extra()
}

pub fn add_plugs() {
  holes = Holes.of(copy (draft.extra_holes else return)) else return
  if not attempt(:add_plugs(@place, holes)) { return }
  draft.drop_extra()
  @notice = "You put in {holes.size.with_noun("more plug", "more plugs")}."
}

pub fn knock(spot: Spot) {
  if not attempt(:knock(@place, spot)) { return }
  mark = @log?.mark_at(spot) else panic("a knock leaves a mark")
  @notice = words.knock(mark.knock)
  sound.knock(mark.knock)
  motion.perform(:knock(spot))
}

pub fn weigh() {
  if not attempt(:weigh(@place)) { return }
  reading = @log?.weighings.last() else panic("a weighing is noted")
  @notice = words.weighing(reading)
  motion.perform(:weigh(reading.grams))
}

pub fn force(how: Force) {
  if not attempt(:force(@place, how)) { return }
  forcing = @log?.forcings.last() else panic("a forcing is noted")
  @notice = words.outcome(forcing)
  sound.force(how)
  motion.perform(if how == :thump { :thump } else { :soak })
}

pub fn pick() {
  mushrooms = copy (@log?.mushrooms else return)
  if not attempt(:pick(@place)) { return }
  @notice = "That’s {words.weight(weight_of(mushrooms))} for the basket."
  sound.pick()
  motion.perform(:pick(mushrooms))
}

pub action split() {
  skip if running

  var cost = "You’ll see everything inside it, but it will never fruit again."
  if game.current.is_too_soon_for_vigor(@place) {
    cost += " It’s too soon to learn its vigor, which only shows from {months_to_tell} months old."
  }

  if not await is_sure("Split this log?", cost, "Split it") { return }
  if not attempt(:split(@place)) { return }
  inside.open(game.current.split_logs.size - 1)
  sound.split()
  motion.perform(:split)
}

pub fn look_inside(index: Int) {
  motion.stop()
  draft.drop_extra()
  inside.open(index)
}

pub action start_over() {
  skip if running

  cost = "These logs and their harvest will be lost."
  if not await is_sure("Start a new game?", cost, "Start over") { return }
  if not game.start_over() { @notice = words.overtaken }
}

// Once the game is over there's nothing to lose, so there's no need to ask.
fn is_sure(question: Str, cost: Str, accept: Str) -> Bool {
  game.current.is_over()
    or await dialog.confirm(question, cost, accept: accept, is_destructive: true)
}
