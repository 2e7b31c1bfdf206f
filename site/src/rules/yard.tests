import ./fruiting { weight_of }

fn heirloom(yard: Yard) -> BedLog { yard.places[0] else panic("the first place is empty") }

test "the inherited log is ready to fruit, whatever the seed" {
  var yard = Yard(u32(each(0..40)))
  yard.play(:force(0, :thump))
  expect not heirloom(yard).mushrooms.is_empty()
}

test "a move on an empty place is refused, and so is drilling in a full one" {
  var yard = Yard(1)
  for move in [Move.knock(1, 0), :weigh(1), :force(1, :soak), :pick(1), :split(1)] {
    expect yard.play(move) fails Refusal.no_log
  }

  expect yard.play(:drill(0, :birch, [3])) fails Refusal.place_taken
  expect yard == Yard(1)
}

test "splitting a log frees its place, and keeps its harvest" {
  var yard = Yard(1)
  yard.play(:force(0, :soak))
  crop = weight_of(heirloom(yard).mushrooms)
  expect yard.grams_picked() == 0
  yard.play(:split(0))
  yard.play(:drill(0, :birch, [3]))
  expect yard.grams_picked() == crop > 0
  expect yard.all_logs().map(log => log.timber) == [Timber.birch, :oak]
}

test "after 32 months the game is over, though logs can still be split" {
  var yard = Yard(1)
  for _ in 0..32 { yard.play(:wait) }
  expect yard.is_over()
  expect yard.play(:wait) fails Refusal.game_over
  expect yard.play(:drill(1, :oak, [3])) fails Refusal.game_over
  yard.play(:split(0))
}

// Generated moves are mostly refused or idle, so each is followed by a month of growth.
test "in any game, no bit changes hands or is digested twice" (seed: u32, moves: List<Move>) {
  var yard = Yard(seed)
  for move in moves[..min(moves.size, 6)] {
    for step in [move, :wait] {
      before = copy yard
      yard.play(step) catch _ { expect yard == before }
      expect yard.grams_picked() >= before.grams_picked()
      for place in 0..place_count {
        (some(was), some(now)) = (before.places[place], yard.places[place]) else continue
        for cell, bit in was.wood.bits {
          expect bit.owner() is none or bit.owner() == now.wood.bits[cell].owner()
          expect now.wood.bits[cell].is_digested() or not bit.is_digested()
        }
      }
    }
  }
}
