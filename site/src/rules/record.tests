// These pin the rules. If a change breaks one, it also changes games that people have saved, so
// `rules_number` has to go up.
import ./calendar { MonthOfYear, Season }
import ./forcing { Force }

// A game can't show a change that's too small to tip any of its rolls, so this has the rows too.
test "each month has the weather that saved games were played in" {
  expect MonthOfYear.all.map(time => (time.season, time.celsius, time.moisture, time.fruiting)) == [
    (Season.winter, -2, 60, 0),
    (:winter, 0, 58, 0),
    (:spring, 7, 62, 80),
    (:spring, 13, 64, 100),
    (:spring, 17, 56, 100),
    (:summer, 21, 50, 80),
    (:summer, 25, 36, 60),
    (:summer, 26, 32, 60),
    (:autumn, 19, 52, 100),
    (:autumn, 14, 62, 100),
    (:autumn, 8, 64, 80),
    (:winter, 1, 62, 0),
  ]
}

fn first_crop(waits: Int, how: Force) -> Int {
  moves = List.filled(waits, Move.wait) + [Move.force(0, how), :pick(0)]
  Record { seed: 9, moves }.replay().yard.grams_picked()
}

test "a thump in the first March gives what it did" { expect first_crop(11, :thump) == 1724 }

// From April to the next March.
test "a saved game has the crop that it had, in whichever month it was forced" {
  (how, crops) = each(
    (Force.thump, [1862, 2002, 1674, 1297, 1318, 2240, 2240, 1764, 0, 0, 0, 1724]),
    (Force.soak, [2635, 2832, 2370, 1834, 1867, 3171, 3171, 2499, 0, 0, 0, 2441]),
  )
  expect List.filled_by(12, waits => first_crop(waits, how)) == crops
}
