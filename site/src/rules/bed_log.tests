import ./drilling { Pattern }

const april = 27
const fine_weather = Weather { time: :may, sky: :mild }

fn log_after(months: Int, timber: Timber = :beech, seed: u32 = 1) -> BedLog {
  var log = BedLog(timber, Pattern.diamond.holes(), april - months, Luck { seed }, :steady)
  for _ in 0..months { log.pass_month(fine_weather, :lean_to) }
  log
}

fn food(log: BedLog) -> Int { log.wood.bits.count(bit => bit.is_shiitake_food()) }

test "there are five knocks a month, and repeating one is free" {
  var log = log_after(3)
  for spot in [0, 1, 2, 3, 3, 3, 4, 0] { _ = log.knock(spot) }
  expect log.knock(5) fails Refusal.no_knocks_left

  log.pass_month(fine_weather, :lean_to)
  _ = log.knock(0)
  expect (log.knocks_left, log.chalk.size, log.fresh_marks().size) == (4, 5, 1)
}

test "knocking and weighing don't change how a log grows" {
  var tested = log_after(3)
  var left_alone = copy tested
  _ = tested.knock(3)
  _ = tested.weigh()
  tested.pass_month(fine_weather, :low)
  left_alone.pass_month(fine_weather, :low)
  expect tested.wood == left_alone.wood
}

test "forcing too soon gives nothing, and wastes the food" {
  var log = log_after(3)
  stored = food(log)
  _ = log.force(:soak)
  expect stored > 0 and food(log) == 0 and log.mushrooms.is_empty()
  expect log.forcings == [Forcing { month: april, force: :soak, grams: 0, food_wasted: stored }]
}

test "a log that's thumped too soon has less to give later than one that was left alone" {
  var patient = log_after(4, seed: each(1, 2, 3))
  var hasty = copy patient
  _ = hasty.force(:thump)
  expect hasty.mushrooms.is_empty()
    and hasty.forcings[0].food_wasted == food(patient) - food(hasty) > 0
  for _ in 0..5 {
    patient.pass_month(fine_weather, :lean_to)
    hasty.pass_month(fine_weather, :lean_to)
  }

  _ = patient.force(:thump)
  _ = hasty.force(:thump)
  expect 0 < weight_of(hasty.mushrooms) < weight_of(patient.mushrooms)
}

test "a ready log fruits, loses its chalk, and then rests for the month" {
  var log = log_after(10)
  _ = log.knock(3)
  _ = log.force(:thump)
  expect not log.mushrooms.is_empty() and log.chalk.is_empty()
  expect log.force(:soak) fails Refusal.resting
}

test "mushrooms that are left on a log are picked before the month ends" {
  var log = log_after(10)
  _ = log.force(:thump)
  crop = weight_of(log.mushrooms)
  log.pass_month(fine_weather, :lean_to)
  expect log.mushrooms.is_empty() and log.grams_picked == crop == log.forcings[0].grams
}

test "a soak makes a log heavier, and the month's weight is replaced" {
  var log = log_after(1)
  before = log.weigh()
  _ = log.force(:soak)
  after = log.weigh()
  expect after.grams > before.grams and after.dampness == :sodden
  expect log.weighings == [after]
}

test "a frozen log can't be forced" {
  var log = BedLog(:oak, [0], each(35, 36, 37), Luck { seed: 1 }, :steady)
  expect log.force(:thump) fails Refusal.frozen
}

test "the film has each month, and the wood that each knock and forcing met" {
  var log = log_after(10)
  heard = log.knock(3)
  before = copy log.wood
  _ = log.force(:soak)
  expect log.film.size == 11 and log.frame_at(0).wood == plugged_wood(log.holes)

  forced = log.frame_at(10)
  expect forced.wood == before and forced.marks == [Mark { spot: 3, month: april, knock: heard }]
  expect forced.forcing == log.forcings[0] and forced.mushrooms == log.mushrooms
  expect log.frame_at(11) == Frame(april, log.wood, log.holes, [])
}

test "each frame of the film has the plugs of its own moment" {
  var log = log_after(3)
  _ = log.force(:thump)
  log.add_plugs([7, 0])
  expect log.frame_at(4).plugs == [0, 1, 5, 7, 9, 13, 18, 22, 26, 30]
  log.pass_month(fine_weather, :lean_to)
  expect List.filled_by(6, position => log.frame_at(position).plugs.size) == [8, 8, 8, 8, 10, 10]
}
