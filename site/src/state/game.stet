// The game that's being played, which is saved after every move.
import storage
import ../rules/opening { open, read_record }
import ../rules/record { Record }
import ../rules/refusal { Refusal }
import ../rules/yard { Move }
import ./bench

const save_key = "game"

// The slot writes the save, and sets aside one that can't be read. To the slot, a damaged save
// looks the same as none, so the reading and watching go by the text itself.
live slot = storage.slot(save_key, Record { seed: 0 }, from_text: read_record)
live other_tabs = storage.watch(save_key, on.outside_change: _ = catch_up())

// The text that this tab last read or wrote.
var known_text = saved_text()

// The game is kept here too, so that it goes on even if the browser can't save it.
var opened = open(@known_text, new_seed())

pub live current = @opened.game.yard

// What was lost of the save, until the player dismisses that or makes a move.
pub live loss = @opened.loss

// This goes up whenever `current` changes, and is much quicker to compare.
pub var revision = 0

live best = storage.slot("best-grams", 0)
pub live best_grams = @best.value

// A purse can end below 0, so there's no best until a game has ended.
live richest = storage.slot<Int?>("best-purse", none)
pub live best_purse = @richest.value

fn new_seed() -> u32 { u32(Random.below(1_000_000_000)) }

fn saved_text() -> Text? { Storage.get(:local, save_key) }

// A move is overtaken if another tab has changed the game, and this one hadn't heard. It isn't
// made, since the player chose it for logs that are no longer like that.
pub type Outcome = made | refused(Refusal) | overtaken

pub fn play(move: Move) -> Outcome {
  if catch_up() { return :overtaken }
  @opened.game.yard.play(move) catch refusal { return :refused(refusal) }
  @opened.game.record.moves.push(move)
  save()
  if @current.is_over() {
    grams = @current.grams_picked()
    @best.change(it => it = max(it, grams))
    if @current.market?.purse() is some(purse) {
      @richest.change(it => it = max(it else purse, purse))
    }
  }

  :made
}

// Returns false if it was overtaken, as a move can be.
pub fn start_over() -> Bool {
  if catch_up() { return false }
  @opened = open(none, new_seed())
  save()
  bench.clear()
  true
}

pub fn dismiss_loss() { @opened.loss = none }

fn save() {
  @slot.set(@opened.game.record)
  @known_text = saved_text()
  @revision += 1
  dismiss_loss()
}

// If another tab has changed the save, this shows the game that's there now and returns true.
fn catch_up() -> Bool {
  text = saved_text()
  if text == @known_text { return false }
  @known_text = text
  @opened = open(text, new_seed())
  @revision += 1
  bench.clear()
  true
}
