// The game that's being played, which is saved after every move.
import storage
import ../rules/bed_log { Refusal }
import ../rules/record { Record }
import ../rules/yard { Move }
import ./bench

// This is only used until something has been saved.
var unsaved = new_record()

live saved = storage.slot("game", @unsaved, on.outside_change: load())

// The moves are kept here too, so that the game goes on even if the browser can't save them.
var history = @saved.value

pub var current = @history.replay()

// This goes up whenever `current` changes, and is much quicker to compare.
pub var revision = 0

live best = storage.slot("best-grams", 0)
pub live best_grams = @best.value

fn new_record() -> Record { Record { seed: u32(Random.below(1_000_000_000)) } }

// A move is overtaken if another tab has changed the game, and this one hadn't heard. It isn't
// made, since the player chose it for logs that are no longer like that.
pub type Outcome = made | refused(Refusal) | overtaken

pub fn play(move: Move) -> Outcome {
  @current.play(move) catch refusal { return :refused(refusal) }
  if not save(Record { ..@history, moves: @history.moves + [move] }) { return :overtaken }
  @revision += 1
  if @current.is_over() {
    grams = @current.grams_picked()
    @best.change(it => it = max(it, grams))
  }

  :made
}

// Returns false if it was overtaken, as a move can be.
pub fn start_over() -> Bool {
  if not save(new_record()) { return false }
  switch_to(@history)
  true
}

// Only replaces the game that's on the screen. If another has been saved, this shows that one and
// returns false.
fn save(next: Record) -> Bool {
  shown = copy @history
  is_saved = @saved.change(it => {
    is_shown = it == shown
    if is_shown { it = next }
    is_shown
  })

  if is_saved { @history = next } else { load() }
  is_saved
}

// Another tab has made a move.
fn load() { switch_to(@saved.value) }

fn switch_to(other: Record) {
  @history = other
  @current = other.replay()
  @revision += 1
  bench.clear()
}
