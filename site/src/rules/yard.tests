import ./fruiting { weight_of }

fn heirloom(yard: Yard) -> BedLog { yard.places[0] else panic("the first place is empty") }

test "the inherited log is ready to fruit, whatever the seed" {
  var yard = Yard(u32(each(0..40)))
  yard.play(:force(0, :thump))
  expect not heirloom(yard).mushrooms.is_empty()
}

test "a move on an empty place is refused, and so is drilling in a full one" {
  var yard = Yard(1)
  for move in [Move.knock(1, 0), :weigh(1), :force(1, :soak), :pick(1), :split(1)] {
    expect yard.play(move) fails Refusal.no_log
  }

  expect yard.play(:drill(0, :birch, [3])) fails Refusal.place_taken
  expect yard == Yard(1)
}

test "splitting a log frees its place, and keeps its harvest" {
  var yard = Yard(1)
  yard.play(:force(0, :soak))
  crop = weight_of(heirloom(yard).mushrooms)
  expect yard.grams_picked() == 0
  yard.play(:split(0))
  yard.play(:drill(0, :birch, [3]))
  expect yard.grams_picked() == crop > 0
  expect yard.all_logs().map(log => log.timber) == [Timber.birch, :oak]
}

test "after 32 months the game is over, though logs can still be split" {
  var yard = Yard(1)
  for _ in 0..32 { yard.play(:wait) }
  expect yard.is_over()
  expect yard.play(:wait) fails Refusal.game_over
  expect yard.play(:drill(1, :oak, [3])) fails Refusal.game_over
  yard.play(:split(0))
}

// Generated moves are mostly refused or idle, so each is followed by a month of growth.
test "in any game, no bit changes hands or is digested twice" (seed: u32, moves: List<Move>) {
  var yard = Yard(seed)
  for move in moves[..min(moves.size, 6)] {
    for step in [move, :wait] {
      before = copy yard
      yard.play(step) catch _ { expect yard == before }
      expect yard.grams_picked() >= before.grams_picked()
      for place in 0..place_count {
        (some(was), some(now)) = (before.places[place], yard.places[place]) else continue
        for cell, bit in was.wood.bits {
          expect bit.owner() is none or bit.owner() == now.wood.bits[cell].owner()
          expect now.wood.bits[cell].is_digested() or not bit.is_digested()
        }
      }
    }
  }
}

type Style = by_ear | every_month | never_startles

// Plays a whole game with four beech logs, knowing only what a player could know.
fn harvest_of(style: Style, seed: u32) -> Int {
  var yard = Yard(seed)
  while not yard.is_over() {
    for place in 0..place_count { tend(edit yard, place, style) }
    yard.play(:wait)
  }

  yard.grams_picked()
}

fn tend(edit yard: Yard, place: Place, style: Style) {
  if yard.places[place] is none { yard.play(:drill(place, :beech, Pattern.diamond.holes())) }
  fruiting = yard.weather().time.fruiting
  if style == :every_month and fruiting > 0 { yard.play(:force(place, :thump)) }
  if style != :by_ear or fruiting < 80 { return }

  for spot in [0, 10, 3, 13, 6] { yard.play(:knock(place, spot)) }
  yard.play(:weigh(place))
  (dots, weighing) =
    (yard.log_at(place).estimated_dots() else 0, yard.log_at(place).weighings.last())
  if dots >= 38 {
    is_damp = weighing?.dampness is some(:damp | :sodden)
    yard.play(:force(place, if is_damp and yard.months_left() > 2 { :thump } else { :soak }))
  } else if (weighing?.percent_eaten else 0) > 80 and yard.months_left() > 6 {
    yard.play(:split(place))
  }
}

test "listening to the logs pays far better than thumping them blindly" {
  seed: u32 = each(1, 2, 3)
  expect harvest_of(:by_ear, seed) > 2 * harvest_of(:every_month, seed)
  expect harvest_of(:never_startles, seed) == 0
}
