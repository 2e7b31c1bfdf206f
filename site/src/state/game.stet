// The game that's being played.
import ../rules/bed_log { Refusal }
import ../rules/yard { Move, Yard }

pub var current = Yard(new_seed())

// This goes up whenever `current` changes, and is much quicker to compare.
pub var revision = 0

fn new_seed() -> u32 { u32(Random.below(1_000_000_000)) }

// Returns the reason if the move isn't allowed.
pub fn play(move: Move) -> Refusal? {
  @current.play(move) catch refusal { return refusal }
  @revision += 1
  none
}
