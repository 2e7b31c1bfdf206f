import ./record { Record }
import ./yard { Move }

const examine = [Move.knock(0, 1), :weigh(0)]

fn heirloom_after(waits: Int, moves: [Move]) -> BedLog {
  record = Record { seed: 9, rules: 2, moves: List.filled(waits, Move.wait) + moves }
  record.replay().yard.places[0] else panic("the first place is empty")
}

test "a forecast needs a knock and a weighing, both from this month" {
  expect forecast_for(heirloom_after(0, examine)) == :crops(2000, 2900)
  for move in examine {
    expect forecast_for(heirloom_after(0, [move])) == :unexamined
    expect forecast_for(heirloom_after(0, examine + [Move.wait, move])) == :unexamined
  }
}

test "a forecast allows for the heat and for a dry log" {
  log = heirloom_after(0, [Move.restack(:crib), :wait, :wait, :wait, :wait] + examine)
  expect log.estimated_dots() == 112 and log.weighings[0].dampness == :dry

  // That's 336 bits at 36% of 7 g, or 560 at 51%.
  expect forecast_for(log) == :crops(800, 2000)
}

test "there's no figure in winter, for a resting log, or for too few dots" {
  expect forecast_for(heirloom_after(each(8, 9, 10), examine)) == :frozen
  expect forecast_for(heirloom_after(0, [Move.force(0, :thump)] + examine)) == :resting
  expect forecast_for(heirloom_after(0, [Move.force(0, :soak), :wait] + examine)) == :too_little
}

// Thirty dots are 150 bits, which give 448 g and 450 g here.
expect rough_crop(30, Shock { share: 100, grams_per_hundred: 299 }) == 400
expect rough_crop(30, Shock { share: 100, grams_per_hundred: 300 }) == 500

test "a tab has the crop before the rest, the rest before the estimate, and nothing from last month" {
  moves = [Move.knock(0, 1), :force(0, :thump), :pick(0), :knock(0, 1), :wait]
  expect List.filled_by(6, count => glance_at(heirloom_after(0, moves[..count])))
    == [none, some(Glance.estimate(96)), some(:crop(1862)), some(:resting), some(:resting), none]
}
