// These pin the rules. If a change breaks one, it also changes games that people have saved, so it
// belongs under a new number.
import ../helpers/games { game_under }
import ./calendar { MonthOfYear, Season }
import ./climate { Stacking }
import ./drilling { Pattern }
import ./forcing { Force }
import ./luck { Luck }
import ./timber { Timber }
import ./wood { Bit }

// A game can't show a change that's too small to tip any of its rolls, so this has the rows too.
test "each month has the weather that saved games were played in" {
  expect MonthOfYear.all.map(time => (time.season, time.celsius, time.moisture, time.fruiting)) == [
    (Season.winter, -2, 60, 0),
    (:winter, 0, 58, 0),
    (:spring, 7, 62, 80),
    (:spring, 13, 64, 100),
    (:spring, 17, 56, 100),
    (:summer, 21, 50, 80),
    (:summer, 25, 36, 60),
    (:summer, 26, 32, 60),
    (:autumn, 19, 52, 100),
    (:autumn, 14, 62, 100),
    (:autumn, 8, 64, 80),
    (:winter, 1, 62, 0),
  ]
}

fn first_crop(waits: Int, how: Force) -> Int {
  moves = List.filled(waits, Move.wait) + [Move.force(0, how), :pick(0)]
  game_under(1, moves: moves).replay().yard.grams_picked()
}

test "a thump in the first March gives what it did" { expect first_crop(11, :thump) == 1724 }

// From April to the next March.
test "a saved game has the crop that it had, in whichever month it was forced" {
  (how, crops) = each(
    (Force.thump, [1862, 2002, 1674, 1297, 1318, 2240, 2240, 1764, 0, 0, 0, 1724]),
    (Force.soak, [2635, 2832, 2370, 1834, 1867, 3171, 3171, 2499, 0, 0, 0, 2441]),
  )
  expect List.filled_by(12, waits => first_crop(waits, how)) == crops
}

test "a saved game still comes out as it did when it was played" {
  planting = [Move.drill(1, :birch, [2, 9, 22, 28]), :restack(:low)] + List.filled(6, Move.wait)
  saved = game_under(1, moves: planting + [Move.force(0, :soak), :force(1, :thump), :wait])
  expect saved.replay().yard.all_logs().map(log => log.grams_picked) == [3153, 525]
}

// This takes in every timber and stacking, with a thump or a soak of one log each month.
test "a whole saved game comes out as it did, however its logs were stacked" {
  (stacking, harvests) = each(
    (Move.restack(:crib), [2703, 1803, 1703, 628]),
    (Move.restack(:lean_to), [3241, 3263, 1648, 951]),
    (Move.restack(:low), [3234, 2674, 1978, 705]),
  )

  holes = Pattern.diamond.holes()
  var moves: List<Move> = [
    stacking,
    :drill(1, :oak, holes),
    :drill(2, :beech, holes),
    :drill(3, :birch, holes),
  ]
  for month in 0..32 {
    moves.push(:force((month + month / 12 + 3) % 4, if month % 7 == 0 { :soak } else { :thump }))
    moves.push(:wait)
  }

  yard = game_under(1, moves: moves).replay().yard
  expect yard.all_logs().map(log => log.grams_picked) == harvests
}

fn move_by(luck: Luck) -> Move {
  (place, choice) = (luck.about(0).below(4), luck.about(1))
  match luck.below(24) {
    0..=3 =>
      :drill(place, Timber.all[choice.below(3)], Pattern.all[choice.about(0).below(3)].holes())
    4..=8 => :knock(place, choice.below(16))
    9..=11 => :weigh(place)
    12..=14 => :force(place, Force.all[choice.below(2)])
    15 => :pick(place)
    16 => :split(place)
    17 => :restack(Stacking.all[choice.below(3)])
    else => :wait
  }
}

fn code_of(bit: Bit) -> Int {
  if bit is :held(fungus, stage) { 1 + Int(fungus) * 3 + Int(stage) } else { 0 }
}

// A hash of every log's wood, knocks and mushrooms in every month, and of its weights and harvest.
fn fingerprint(yard: Yard) -> u32 {
  var hash = Luck { seed: 0 }
  for log in yard.all_logs() {
    hash = hash.about(log.grams_picked)
    for weighing in log.weighings { hash = hash.about(weighing.grams) }
    for position in 0..=log.film.size {
      frame = log.frame_at(position)
      for bit in frame.wood.bits { hash = hash.about(code_of(bit)) }
      for mark in frame.marks {
        hash = hash.about(Int(mark.knock.voice)).about(mark.knock.dots)
      }

      for mushroom in frame.mushrooms { hash = hash.about(mushroom.cell).about(mushroom.grams) }
    }
  }

  hash.seed
}

fn two_plugs_by(luck: Luck) -> Move {
  :add_plugs(luck.about(2).below(4), [luck.about(3).below(32), luck.about(4).below(32)])
}

// Tries 160 random moves, and can try two more plugs after each. Returns how many moves were
// allowed, the harvest and the fingerprint.
fn random_game(seed: u32, rules: Int, adds_plugs: Bool = false) -> (Int, Int, u32) {
  var moves = List<Move>()
  for turn in 0..160 {
    luck = Luck { seed }.about(turn)
    moves.push(move_by(luck))
    if adds_plugs { moves.push(two_plugs_by(luck)) }
  }

  game = Record { seed, rules, moves }.replay()
  (game.record.moves.size, game.yard.grams_picked(), fingerprint(game.yard))
}

// These figures were taken from the page when rules 1 were all that it had.
test "random games under rules 1 come out as they did, down to each bit of wood" {
  (seed, outcome) = each(
    (1, (99, 3577, u32(3363382429))),
    (2, (99, 2547, u32(676232401))),
    (3, (90, 5065, u32(2512845998))),
    (4, (95, 4241, u32(2478757348))),
    (5, (87, 1470, u32(3577010438))),
    (6, (98, 5372, u32(1130451729))),
    (7, (88, 3910, u32(3080434640))),
    (8, (108, 967, u32(4237556433))),
  )
  expect random_game(u32(seed), 1) == outcome
}

test "random games under rules 2 come out as they did too, and no differently under rules 3" {
  (seed, outcome) = each(
    (1, (99, 2316, u32(1052376109))),
    (2, (99, 4511, u32(3296465038))),
    (3, (90, 6066, u32(1431446206))),
    (4, (95, 4233, u32(4085204675))),
    (5, (87, 2245, u32(1920573326))),
    (6, (98, 3901, u32(2292152884))),
    (7, (88, 4242, u32(3749032247))),
    (8, (108, 633, u32(2022552795))),
  )
  expect random_game(u32(seed), each(2, 3)) == outcome
}

test "random games under rules 3, with more plugs, come out as they did" {
  (seed, outcome) = each(
    (1, (104, 2320, u32(4150954397))),
    (2, (106, 5031, u32(3007427108))),
    (3, (95, 6069, u32(2307968905))),
    (4, (100, 4233, u32(696258465))),
  )
  expect random_game(u32(seed), 3, adds_plugs: true) == outcome
}

const model_grams = [0, 0, 1000, 1500, 2000, 1000, 600, 600, 1500, 2500, 1000, 0]
const model_coins = [0, 0, 40, 50, 70, 40, 30, 30, 50, 90, 40, 0]

// Each row has the month, the grams picked, to the order and to the gate, and the coins. It goes by
// the crops that forcings gave, and knows nothing of how they were picked.
fn model_ledger(yard: Yard, promised: Set<Int>) -> List<[Int; 5]> {
  forcings = yard.all_logs().flat_map(log => log.forcings)
  var rows = List<[Int; 5]>()
  for month in 0..yard.month {
    crop = forcings.filter(forcing => forcing.month == month).sum(forcing => forcing.grams)
    (grams, coins) = (model_grams[month % 12], model_coins[month % 12])
    if not promised.has(month) {
      if crop > 0 { rows.push([month, crop, 0, crop, crop / 100]) }
    } else if crop < grams {
      rows.push([month, crop, 0, crop, crop / 100 - coins / 2])
    } else {
      rows.push([month, crop, grams, crop - grams, (crop - grams) / 100 + coins])
    }
  }

  rows
}

test "in random games, the ledger and the purse match a plain model after every move" {
  seed = u32(each(1..=20))
  var yard = Yard(seed, 2), promised = Set<Int>()
  for turn in 0..200 {
    luck = Luck { seed }.about(turn)
    due = min(yard.month + luck.about(2).below(5), 59)
    if luck.about(3).below(8) == 0 {
      if yard.month < due <= yard.month + 3 and model_grams[due % 12] > 0 { _ = promised.add(due) }
      yard.play(:take_order(due)) catch _ {}
    } else {
      yard.play(move_by(luck)) catch _ {}
    }

    (market, rows) = (yard.market else panic("rules 2 have a market"), model_ledger(yard, promised))
    expect market.ledger.map(sale => [
      Int(sale.month),
      sale.picked,
      sale.to_order,
      sale.to_gate,
      sale.coins(),
    ]) == rows
    expect market.purse() == rows.sum(row => row[4])
  }
}
