import ../helpers/games { game_under, six_holes, slow_oak_after, three_oaks, yard_of }
import ./fruiting { weight_of }
import ./survey { most_dots }
import ./versions { newest_rules }

fn heirloom(yard: Yard) -> BedLog { yard.places[0] else panic("the first place is empty") }

test "the inherited log is ready to fruit, whatever the seed" {
  var yard = Yard(u32(each(0..40)), newest_rules)
  yard.play(:force(0, :thump))
  expect not heirloom(yard).mushrooms.is_empty()
}

// A new game's seed is random, so README.md's example needs room to spare.
test "a soak in the first July fills the doctor's order, with some over for the gate" (seed: u32) {
  var yard = Yard(seed, newest_rules)
  for move in [Move.take_order(30), :wait, :wait, :wait, :force(0, :soak)] { yard.play(move) }
  expect yard.unmet_order() is none and yard.grams_to_sell() >= 700
}

test "a move on an empty place is refused, and so is drilling in a full one" {
  var yard = Yard(1, newest_rules)
  for move in [Move.knock(1, 0), :weigh(1), :force(1, :soak), :pick(1), :split(1)] {
    expect yard.play(move) fails Refusal.no_log
  }

  expect yard.play(:drill(0, :birch, [3])) fails Refusal.place_taken
  expect yard == Yard(1, newest_rules)
}

test "splitting a log frees its place, and keeps its harvest" {
  var yard = Yard(1, newest_rules)
  yard.play(:force(0, :soak))
  crop = weight_of(heirloom(yard).mushrooms)
  expect yard.grams_picked() == 0
  yard.play(:split(0))
  yard.play(:drill(0, :birch, [3]))
  expect yard.grams_picked() == crop > 0
  expect yard.all_logs().map(log => log.timber) == [Timber.birch, :oak]
}

test "after 32 months the game is over, though logs can still be split" {
  var yard = Yard(1, newest_rules)
  for _ in 0..32 { yard.play(:wait) }
  expect yard.is_over()
  expect yard.play(:wait) fails Refusal.game_over
  expect yard.play(:drill(1, :oak, [3])) fails Refusal.game_over
  yard.play(:split(0))
}

fn with_three_oaks_split(rules: Rules, months: Int) -> Yard {
  splits = [Move.split(1), :split(2), :split(3)]
  yard_of(game_under(rules, moves: three_oaks + List.filled(months, Move.wait) + splits))
}

test "of three oaks, one is slow, one is lively, and one grows just as it would under rules 1" {
  (yard, before) = (with_three_oaks_split(2, 6), with_three_oaks_split(1, 6))
  for index, log in yard.split_logs {
    expect yard.named_vigor(index) == log.vigor
    expect (log.wood == before.split_logs[index].wood) == (log.vigor == :steady)
  }

  by_territory = yard.split_logs.sorted_by(log => log.wood.bits.count(bit => bit.is_shiitake()))
  by_food = yard.split_logs.sorted_by(log => log.wood.bits.count(bit => bit.is_shiitake_food()))
  expect by_territory.map(log => log.vigor) == [Vigor.slow, :steady, :lively]
  expect by_food == by_territory and heirloom(yard) == heirloom(before)
}

test "no vigor is named at five months, or under rules 1" {
  (rules, months) = each((2, 5), (1, 6))
  yard = with_three_oaks_split(rules, months)
  for index in 0..3 { expect yard.named_vigor(index) is none }
}

test "the runs of three go by drillings, wherever they are and whatever is refused or split" {
  var yard = Yard(each(1, 2, 3), 2), vigors = List<Vigor>()
  yard.play(:split(0))
  for place in [0, 0, 3, 1, 1, 1, 2, 0, 3] {
    if yard.places[place] is not none { yard.play(:split(place)) }
    yard.play(:drill(place, :oak, [0]))
    expect yard.play(:drill(place, :oak, [0])) fails Refusal.place_taken
    vigors.push(yard.log_at(place).vigor)
  }

  for run in vigors.chunks(3) { expect Set.of(run).size == 3 }
  expect yard.named_vigor(0) == :steady
}

test "no order can be taken under rules 1, or twice, or out of its time" {
  var old_game = Yard(9, 1), yard = Yard(9, 2)
  expect old_game.play(:take_order(28)) fails Refusal.not_on_offer
  yard.play(:take_order(28))
  for due in [26, 27, 28, 31, 40] {
    expect yard.play(:take_order(due)) fails Refusal.not_on_offer
  }
}

// Generated moves are mostly refused or idle, so each is followed by a month of growth.
test "in any game, no bit changes hands or is digested twice" (
  seed: u32,
  rules: Rules,
  moves: List<Move>,
) {
  var yard = Yard(seed, rules)
  for move in moves[..min(moves.size, 6)] {
    for step in [move, :wait] {
      before = copy yard
      yard.play(step) catch _ { expect yard == before }
      expect yard.grams_picked() >= before.grams_picked()
      for place in 0..place_count {
        (some(was), some(now)) = (before.places[place], yard.places[place]) else continue
        for cell, bit in was.wood.bits {
          expect bit.owner() is none or bit.owner() == now.wood.bits[cell].owner()
          expect now.wood.bits[cell].is_digested() or not bit.is_digested()
        }
      }
    }
  }
}

type Style = by_ear | every_month | never_startles

// Plays a whole game with four beech logs, knowing only what a player could know.
fn harvest_of(style: Style, seed: u32) -> Int {
  var yard = Yard(seed, 1)
  while not yard.is_over() {
    for place in 0..place_count { tend(edit yard, place, style) }
    yard.play(:wait)
  }

  yard.grams_picked()
}

fn tend(edit yard: Yard, place: Place, style: Style) {
  if yard.places[place] is none { yard.play(:drill(place, :beech, Pattern.diamond.holes())) }
  fruiting = yard.weather().time.fruiting
  if style == :every_month and fruiting > 0 { yard.play(:force(place, :thump)) }
  if style != :by_ear or fruiting < 80 { return }

  for spot in [0, 10, 3, 13, 6] { yard.play(:knock(place, spot)) }
  yard.play(:weigh(place))
  (dots, weighing) =
    (yard.log_at(place).estimated_dots() else 0, yard.log_at(place).weighings.last())
  if dots >= 38 {
    is_damp = weighing?.dampness is some(:damp | :sodden)
    yard.play(:force(place, if is_damp and yard.months_left() > 2 { :thump } else { :soak }))
  } else if (weighing?.percent_eaten else 0) > 80 and yard.months_left() > 6 {
    yard.play(:split(place))
  }
}

test "listening to the logs pays far better than thumping them blindly" {
  seed: u32 = each(1, 2, 3)
  expect harvest_of(:by_ear, seed) > 2 * harvest_of(:every_month, seed)
  expect harvest_of(:never_startles, seed) == 0
}

test "six more plugs in July bring a slow oak to fruit by the next year's October" {
  (is_plugged, plugs, dots, grams) = each((true, 14, 43, 917), (false, 8, 20, 0))
  var yard = yard_of(slow_oak_after(3))
  if is_plugged { yard.play(:add_plugs(1, six_holes)) }
  expect yard.log_at(1).plugs().size == plugs
  for _ in 0..15 { yard.play(:wait) }
  expect most_dots(yard.log_at(1).wood) == dots
  yard.play(:force(1, :thump))
  expect weight_of(yard.log_at(1).mushrooms) == grams
}

test "a log can have more plugs once, from three months old until the game ends" {
  for months in 0..=32 {
    var yard = yard_of(slow_oak_after(months))
    if months < 3 {
      expect yard.play(:add_plugs(1, [7])) fails Refusal.too_young
    } else if months == 32 {
      expect yard.play(:add_plugs(1, [7])) fails Refusal.game_over
    } else {
      yard.play(:add_plugs(1, [7]))
      expect yard.play(:add_plugs(1, [8])) fails Refusal.had_more_plugs
      yard.play(:wait)
      expect yard.play(:add_plugs(1, [8])) fails Refusal.had_more_plugs
    }
  }
}

test "more plugs are refused under older rules, in an empty place, and in a hole that has one" {
  var older = yard_of(slow_oak_after(3, rules: each(1, 2))), yard = yard_of(slow_oak_after(3))
  expect older.play(:add_plugs(1, [7])) fails Refusal.older_rules
  expect yard.play(:add_plugs(2, [7])) fails Refusal.no_log
  expect yard.play(:add_plugs(1, [7, 1])) fails Refusal.hole_taken
  expect yard.play(:add_plugs(1, [7, 8, 7])) fails Refusal.hole_taken
  expect yard == yard_of(slow_oak_after(3))
}

test "a drilling that names a hole twice is still allowed, and puts one plug there" (rules: Rules) {
  var twice = Yard(9, rules), once = Yard(9, rules)
  twice.play(:drill(1, :oak, [3, 20, 3]))
  once.play(:drill(1, :oak, [3, 20]))
  expect twice.log_at(1).plugs() == [3, 20] and twice.log_at(1).wood == once.log_at(1).wood
}

test "Grandmother's oak keeps its mushrooms, and plugs in wood that's held change nothing" {
  var yard = Yard(9, 3)
  yard.play(:force(0, :thump))
  var unplugged = copy yard
  yard.play(:add_plugs(0, [3, 7, 24]))
  expect heirloom(yard).mushrooms == heirloom(unplugged).mushrooms
  expect not heirloom(yard).mushrooms.is_empty()
  yard.play(:wait)
  unplugged.play(:wait)
  expect heirloom(yard).wood == heirloom(unplugged).wood and yard.market == unplugged.market
}

test "chalk stays true over new plugs, whose shiitake is there after a wait, even in a frost" {
  var yard = yard_of(slow_oak_after(9))
  for spot in [1, 3, 5] { yard.play(:knock(1, spot)) }
  before = copy yard.log_at(1)
  yard.play(:add_plugs(1, [2, 3, 6, 7, 10, 11]))
  expect yard.log_at(1).wood == before.wood and yard.log_at(1).chalk == before.chalk
  yard.play(:wait)
  var taken = 0
  for cell, bit in before.wood.bits {
    is_in_plug = cell < 192 and [9, 10, 13, 14, 25, 26, 29, 30, 41, 42, 45, 46].has(cell % 64)
    takes = is_in_plug and bit == :sound
    expect yard.log_at(1).wood.bits[cell] == if takes { :held(:shiitake, :threaded) } else { bit }
    if takes { taken += 1 }
  }

  expect 0 < taken < 36
}

test "more plugs aren't a drilling in a run of three" {
  var yard = yard_of(slow_oak_after(3))
  yard.play(:add_plugs(1, six_holes))
  for drilling in three_oaks[1..] { yard.play(drilling) }
  for _ in 0..6 { yard.play(:wait) }
  for place in 1..4 { yard.play(:split(place)) }
  for index, vigor in [Vigor.slow, :lively, :steady] { expect yard.named_vigor(index) == vigor }
}

// That they go on alike is proved, by `rules_2_and_3_agree`.
test "a game starts the same under rules 2 and 3" (seed: u32) {
  expect Yard { ..Yard(seed, 2), rules: 3 } == Yard(seed, 3)
}
