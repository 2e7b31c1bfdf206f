// Simulated players, who force and promise in the same way and differ only in how they judge a log.
import ../helpers/games { three_oaks }
import ./bed_log { BedLog }
import ./calendar { Month }
import ./climate { Dampness }
import ./drilling { Pattern }
import ./forcing { Force, shock_of }
import ./orders { order_in }
import ./survey { most_dots }
import ./timber { Timber }
import ./yard { Move, Place, Yard, place_count }

type Sense = by_ear | by_age

// A player counts on a log that seems to have `ready_dots`, promises `boldness` percent of what
// such logs should give, and replaces any other log once it's `spent_percent` eaten.
data Habits { sense: Sense, timber: Timber, ready_dots: Int, boldness: Int, spent_percent: Int }

data Guess { place: Place, timber: Timber, dots: Int, dampness: Dampness, percent_eaten: Int }

fn Guess.crop(self, how: Force, month: Month) -> Int {
  shock = shock_of(how, @timber, @dampness, month)
  @dots * 5 * shock.share * shock.grams_per_hundred / 10000
}

// `usual` is another yard, of steady logs that get the same treatment. It stands for all that a
// player could know of a log from its age.
data Player { habits: Habits, yard: Yard, usual: Yard }

fn Player.play(edit self, move: Move) {
  @yard.play(move)
  if @habits.sense == :by_age { @usual.play(move) }
}

fn log_in(yard: Yard, place: Place) -> read BedLog { yard.places[place] else panic("it's empty") }

fn Player.judge(edit self, place: Place) -> Guess {
  is_listening = @habits.sense == :by_ear
  if is_listening {
    for spot in [0, 10, 3, 13, 6] { @yard.play(:knock(place, spot)) }
  }

  log = if is_listening { log_in(@yard, place) } else { log_in(@usual, place) }
  dots = if is_listening {
    log.estimated_dots() else panic("it's knocked")
  } else {
    most_dots(log.wood)
  }

  scale = log.reading()
  Guess {
    place,
    timber: log.timber,
    dots,
    dampness: scale.dampness,
    percent_eaten: scale.percent_eaten,
  }
}

// Forces the smallest crop that should be enough, or else the largest, until the order is met.
fn Player.fill_order(edit self, take ready: List<Guess>) {
  month = @yard.month
  while @yard.unmet_order() is some(order) {
    wanted = order.grams - @yard.grams_to_sell()
    choices = ready
      .flat_map(guess => Force.all.map(how => (guess.crop(how, month), guess.place, how)))
      .sorted_by(choice => choice.0)
    (_, place, how) =
      choices.first_where(choice => choice.0 * 9 / 10 >= wanted) else (choices.last() else return)
    @play(:force(place, how))
    ready.retain(guess => guess.place != place)
  }
}

fn Player.take_turn(edit self) {
  (habits, next) = (@habits, @yard.month + 1)
  var guesses = List<Guess>()
  for place in 0..place_count {
    guess = @judge(place)
    if guess.dots < habits.ready_dots and guess.percent_eaten >= habits.spent_percent {
      @play(:split(place))
      @play(:drill(place, habits.timber, Pattern.diamond.holes()))
    } else {
      guesses.push(guess)
    }
  }

  @fill_order(guesses.filter(guess => guess.dots >= 28))
  guesses.retain(guess => not log_in(@yard, guess.place).is_resting())
  hope =
    guesses.filter(guess => guess.dots >= habits.ready_dots).sum(guess => guess.crop(:soak, next))
  if order_in(next) is some(order) and hope * habits.boldness / 100 >= order.grams {
    @yard.play(:take_order(next))
  }

  if @yard.months_left() == 1 {
    for guess in guesses { @play(:force(guess.place, :soak)) }
  }

  @play(:wait)
}

fn purse_of(habits: Habits, seed: u32) -> Int {
  var player = Player { habits, yard: Yard(seed, 2), usual: Yard(seed + 1000, 1) }
  for drilling in three_oaks { player.play(drilling) }
  while not player.yard.is_over() { player.take_turn() }
  player.yard.market?.purse() else panic("rules 2 have a market")
}

fn mean_purse(habits: Habits) -> Int {
  List.filled_by(100, seed => purse_of(habits, u32(seed))).sum() / 100
}

// These habits were the best of some 250 that were tried for each sense, on other seeds.
test "listening earns at least a fifth more than forcing and promising by a log's age" {
  set_time_limit(10m)
  listener = Habits {
    sense: :by_ear,
    timber: :oak,
    ready_dots: 36,
    boldness: 95,
    spent_percent: 60,
  }

  (by_ear, by_age) =
    (mean_purse(listener), mean_purse(Habits { ..listener, sense: :by_age, timber: :beech }))
  expect by_ear * 5 >= by_age * 6

  // The owner's best blind player earns 280, so this one isn't easy to beat.
  expect by_age >= 280
}
