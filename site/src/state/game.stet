// The game that's being played, which is saved after every move.
import storage
import ../rules/bed_log { Refusal }
import ../rules/record { Record }
import ../rules/yard { Move }
import ./bench

// This is only used until something has been saved.
var unsaved = new_record()

live saved = storage.slot("game", @unsaved, on.outside_change: load())

// The moves are kept here too, so that the game goes on even if the browser can't save them.
var history = @saved.value

pub var current = @history.replay()

// This goes up whenever `current` changes, and is much quicker to compare.
pub var revision = 0

live best = storage.slot("best-grams", 0)
pub live best_grams = @best.value

fn new_record() -> Record { Record { seed: u32(Random.below(1_000_000_000)) } }

// Returns the reason if the move isn't allowed.
pub fn play(move: Move) -> Refusal? {
  @current.play(move) catch refusal { return refusal }
  @history.moves.push(move)
  @saved.set(@history)
  @revision += 1
  if @current.is_over() { @best.set(max(@best_grams, @current.grams_picked())) }
  none
}

pub fn start_over() {
  switch_to(new_record())
  @saved.set(@history)
}

// Another tab has made a move.
fn load() { switch_to(@saved.value) }

fn switch_to(other: Record) {
  @history = other
  @current = other.replay()
  @revision += 1
  bench.clear()
}
