import ./fruiting { weight_of }

fn heirloom(yard: Yard) -> BedLog { yard.places[0] else panic("the first place is empty") }

test "the inherited log is ready to fruit, whatever the seed" {
  var yard = Yard(u32(each(0..40)), newest_rules)
  yard.play(:force(0, :thump))
  expect not heirloom(yard).mushrooms.is_empty()
}

test "a move on an empty place is refused, and so is drilling in a full one" {
  var yard = Yard(1, newest_rules)
  for move in [Move.knock(1, 0), :weigh(1), :force(1, :soak), :pick(1), :split(1)] {
    expect yard.play(move) fails Refusal.no_log
  }

  expect yard.play(:drill(0, :birch, [3])) fails Refusal.place_taken
  expect yard == Yard(1, newest_rules)
}

test "splitting a log frees its place, and keeps its harvest" {
  var yard = Yard(1, newest_rules)
  yard.play(:force(0, :soak))
  crop = weight_of(heirloom(yard).mushrooms)
  expect yard.grams_picked() == 0
  yard.play(:split(0))
  yard.play(:drill(0, :birch, [3]))
  expect yard.grams_picked() == crop > 0
  expect yard.all_logs().map(log => log.timber) == [Timber.birch, :oak]
}

test "after 32 months the game is over, though logs can still be split" {
  var yard = Yard(1, newest_rules)
  for _ in 0..32 { yard.play(:wait) }
  expect yard.is_over()
  expect yard.play(:wait) fails Refusal.game_over
  expect yard.play(:drill(1, :oak, [3])) fails Refusal.game_over
  yard.play(:split(0))
}

fn with_three_oaks_split(rules: Rules, months: Int) -> Yard {
  var yard = Yard(9, rules)
  for place in 1..4 { yard.play(:drill(place, :oak, Pattern.diamond.holes())) }
  for _ in 0..months { yard.play(:wait) }
  for place in 1..4 { yard.play(:split(place)) }
  yard
}

test "of three oaks, one is slow, one is lively, and one grows just as it would under rules 1" {
  (yard, before) = (with_three_oaks_split(2, 6), with_three_oaks_split(1, 6))
  for index, log in yard.split_logs {
    expect yard.named_vigor(index) == log.vigor
    expect (log.wood == before.split_logs[index].wood) == (log.vigor == :steady)
  }

  by_territory = yard.split_logs.sorted_by(log => log.wood.bits.count(bit => bit.is_shiitake()))
  by_food = yard.split_logs.sorted_by(log => log.wood.bits.count(bit => bit.is_shiitake_food()))
  expect by_territory.map(log => log.vigor) == [Vigor.slow, :steady, :lively]
  expect by_food == by_territory and heirloom(yard) == heirloom(before)
}

test "no vigor is named at five months, or under rules 1" {
  (rules, months) = each((2, 5), (1, 6))
  yard = with_three_oaks_split(rules, months)
  for index in 0..3 { expect yard.named_vigor(index) is none }
}

test "the runs of three go by drillings, wherever they are and whatever is refused or split" {
  var yard = Yard(each(1, 2, 3), 2), vigors = List<Vigor>()
  yard.play(:split(0))
  for place in [0, 0, 3, 1, 1, 1, 2, 0, 3] {
    if yard.places[place] is not none { yard.play(:split(place)) }
    yard.play(:drill(place, :oak, [0]))
    expect yard.play(:drill(place, :oak, [0])) fails Refusal.place_taken
    vigors.push(yard.log_at(place).vigor)
  }

  for run in vigors.chunks(3) { expect Set.of(run).size == 3 }
  expect yard.named_vigor(0) == :steady
}

test "no order can be taken under rules 1, or twice, or out of its time" {
  var old_game = Yard(9, 1), yard = Yard(9, 2)
  expect old_game.play(:take_order(28)) fails Refusal.not_on_offer
  yard.play(:take_order(28))
  for due in [26, 27, 28, 31, 40] {
    expect yard.play(:take_order(due)) fails Refusal.not_on_offer
  }
}

// Generated moves are mostly refused or idle, so each is followed by a month of growth.
test "in any game, no bit changes hands or is digested twice" (
  seed: u32,
  rules: Rules,
  moves: List<Move>,
) {
  var yard = Yard(seed, rules)
  for move in moves[..min(moves.size, 6)] {
    for step in [move, :wait] {
      before = copy yard
      yard.play(step) catch _ { expect yard == before }
      expect yard.grams_picked() >= before.grams_picked()
      for place in 0..place_count {
        (some(was), some(now)) = (before.places[place], yard.places[place]) else continue
        for cell, bit in was.wood.bits {
          expect bit.owner() is none or bit.owner() == now.wood.bits[cell].owner()
          expect now.wood.bits[cell].is_digested() or not bit.is_digested()
        }
      }
    }
  }
}

type Style = by_ear | every_month | never_startles

// Plays a whole game with four beech logs, knowing only what a player could know.
fn harvest_of(style: Style, seed: u32) -> Int {
  var yard = Yard(seed, 1)
  while not yard.is_over() {
    for place in 0..place_count { tend(edit yard, place, style) }
    yard.play(:wait)
  }

  yard.grams_picked()
}

fn tend(edit yard: Yard, place: Place, style: Style) {
  if yard.places[place] is none { yard.play(:drill(place, :beech, Pattern.diamond.holes())) }
  fruiting = yard.weather().time.fruiting
  if style == :every_month and fruiting > 0 { yard.play(:force(place, :thump)) }
  if style != :by_ear or fruiting < 80 { return }

  for spot in [0, 10, 3, 13, 6] { yard.play(:knock(place, spot)) }
  yard.play(:weigh(place))
  (dots, weighing) =
    (yard.log_at(place).estimated_dots() else 0, yard.log_at(place).weighings.last())
  if dots >= 38 {
    is_damp = weighing?.dampness is some(:damp | :sodden)
    yard.play(:force(place, if is_damp and yard.months_left() > 2 { :thump } else { :soak }))
  } else if (weighing?.percent_eaten else 0) > 80 and yard.months_left() > 6 {
    yard.play(:split(place))
  }
}

test "listening to the logs pays far better than thumping them blindly" {
  seed: u32 = each(1, 2, 3)
  expect harvest_of(:by_ear, seed) > 2 * harvest_of(:every_month, seed)
  expect harvest_of(:never_startles, seed) == 0
}
