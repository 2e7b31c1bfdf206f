// What's on the bench, and what the player does to it.
import widgets/dialog
import ../rules/bed_log { BedLog }
import ../rules/calendar { Month }
import ../rules/climate { Stacking }
import ../rules/drilling { Hole, Holes }
import ../rules/film { Frame }
import ../rules/forcing { Force }
import ../rules/fruiting { weight_of }
import ../rules/knock { Spot }
import ../rules/orders { order_in }
import ../rules/vigor { Vigor }
import ../rules/yard { Move, Place }
import ../sound
import ../words
import ./draft
import ./game
import ./motion
import ./replay

// The panels, the message, the picture and its buttons all go by this.
pub type Work =
  | tending(BedLog)
  | drilling
  | choosing_plugs(log: BedLog, holes: List<Hole>)
  | looking_inside(log: BedLog, frame: Frame, vigor: Vigor?)
  // The game is over, but a log that's left can still be knocked on and split.
  | finished(BedLog?)

// What the player has turned aside to, until they go back to the chosen place.
type Detour = more_plugs(List<Hole>) | split_log(index: Int)

pub var place: Place = 0
var detour: Detour? = none

// This goes up even when the split log that's opened was open already.
pub var times_looked_inside = 0

// A sentence or two about what has just happened.
pub var notice = ""

// The log in the chosen place, which isn't the one that shows while a split log is open.
pub live log: BedLog? = game.current.places[@place]

pub live work: Work = match (@detour, @log) {
  (some(:split_log(index)), _) if game.current.split_logs.get(index) is some(split_log) =>
    :looking_inside(split_log, split_log.frame_at(replay.position), game.current.named_vigor(index))
  (some(:more_plugs(holes)), some(log)) => :choosing_plugs(log, holes)
  _ if game.current.is_over() => :finished(@log)
  (_, some(log)) => :tending(log)
  (_, none) => :drilling
}

// Whatever the player turns to, nothing is left over from what they were doing.
fn turn_to(next: Detour?) {
  @detour = next
  @notice = ""
  motion.stop()
  replay.stop()
}

// Cancels a choice of plugs, or closes a split log.
pub fn go_back() { turn_to(none) }

pub fn choose(chosen: Place) {
  @place = chosen
  go_back()
}

pub fn choose_more_plugs() { turn_to(:more_plugs([])) }

pub fn look_inside(index: Int) {
  turn_to(:split_log(index))
  replay.go_to_end(game.current.split_logs[index])
  @times_looked_inside += 1
}

// The game has been replaced, so nothing that was under way still makes sense.
pub fn clear() {
  split.stop()
  wait.stop()
  choose(0)
}

// Makes a move, or else says why it can't be made and returns false.
fn attempt(move: Move) -> Bool {
  outcome = game.play(move)
  @notice = match outcome {
    :made => ""
    :refused(reason) => words.refusal(reason)
    :overtaken => words.overtaken
  }

  outcome == :made
}

pub action wait(months: Int) {
  skip if running

  if game.current.unmet_order() is some(order) {
    if not await is_sure(words.before_missing(order, game.current.grams_to_sell())) { return }
  }

  go_back()
  (start, picked_before) = (game.current.month, game.current.grams_picked())
  if not pass_months(months) { return }
  @notice = words.after_waiting(game.current, start, game.current.grams_picked() - picked_before)
}

// Stops early at an order or the game's end. Returns false if a month couldn't pass.
fn pass_months(months: Int) -> Bool {
  for _ in 0..min(months, game.current.months_left()) {
    if not attempt(:wait) { return false }

    // A new month has no crop yet, so this stops at every taken order.
    if game.current.unmet_order() is not none { break }
  }

  true
}

// Returns false if the order couldn't be taken.
pub fn take_order(due: Month) -> Bool {
  // A split log's caption would hide the message.
  if @work is :looking_inside(..) { go_back() }
  if not attempt(:take_order(due)) { return false }
  @notice = words.promise(order_in(due) else panic("only a real order can be taken"))
  true
}

pub fn restack(stacking: Stacking) {
  if game.play(:restack(stacking)) == :overtaken { @notice = words.overtaken }
}

pub fn toggle_hole(hole: Hole) {
  is_done = if edit @detour is some(:more_plugs(holes)) {
    draft.toggle_in(edit holes, hole)
  } else {
    draft.toggle(hole)
  }

  @notice = if is_done { "" } else { words.no_plug_left }
}

pub fn drill() {
  holes = Holes.of(draft.holes) else return
  if attempt(:drill(@place, draft.timber, holes)) { @notice = words.drilled }
}

pub fn add_plugs() {
  some(:more_plugs(chosen)) = @detour else return
  holes = Holes.of(copy chosen) else return
  if not attempt(:add_plugs(@place, holes)) { return }
  go_back()
  @notice = words.plugs_added(holes.size)
}

pub fn knock(spot: Spot) {
  if not attempt(:knock(@place, spot)) { return }
  mark = @log?.mark_at(spot) else panic("a knock leaves a mark")
  @notice = words.knock(mark.knock)
  sound.knock(mark.knock)
  motion.perform(:knock(spot))
}

pub fn weigh() {
  if not attempt(:weigh(@place)) { return }
  reading = @log?.weighings.last() else panic("a weighing is noted")
  @notice = words.weighing(reading)
  motion.perform(:weigh(reading.grams))
}

pub fn force(how: Force) {
  if not attempt(:force(@place, how)) { return }
  forcing = @log?.forcings.last() else panic("a forcing is noted")
  @notice = words.outcome(forcing)
  sound.force(how)
  motion.perform(if how == :thump { :thump } else { :soak })
}

pub fn pick() {
  mushrooms = copy (@log?.mushrooms else return)
  if not attempt(:pick(@place)) { return }
  @notice = words.picking(weight_of(mushrooms))
  sound.pick()
  motion.perform(:pick(mushrooms))
}

pub action split() {
  skip if running

  if not await is_sure(words.before_splitting(game.current.is_too_soon_for_vigor(@place))) {
    return
  }

  if not attempt(:split(@place)) { return }
  look_inside(game.current.split_logs.size - 1)
  sound.split()
  motion.perform(:split)
}

pub action start_over() {
  skip if running

  if not await is_sure(words.before_starting_over) { return }
  if not game.start_over() { @notice = words.overtaken }
}

// Once the game is over there's nothing to lose, so there's no need to ask.
fn is_sure(question: words.Question) -> Bool {
  words.Question { title, cost, accept } = question
  game.current.is_over() or await dialog.confirm(title, cost, accept: accept, is_destructive: true)
}
