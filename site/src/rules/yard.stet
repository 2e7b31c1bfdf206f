// A whole game: a stack of logs, the calendar, and the moves that the player can make.
import json { Json }
import ./agreement { passes_as_under_any_rules }
import ./bed_log { BedLog, was_picked }
import ./calendar { Month, Weather, first_month, last_month, weather_in }
import ./climate { Stacking }
import ./drilling { Holes, Pattern }
import ./forcing { Force }
import ./fruiting { weight_of }
import ./knock { Spot }
import ./luck { Luck }
import ./market { Market }
import ./orders { Order, terms_in }
import ./promises {
  bears_only_if_forced, concerns, has_its_effect, is_allowed, picked_by, total_picked,
  trades_as_promised, vigor_due,
}
import ./refusal { Refusal }
import ./timber { Timber }
import ./versions { Feature, Rules }
import ./vigor { Vigor, months_to_tell, vigor_for }
import ./wood { only_ages }

pub const place_count = 4

// The player inherits a log that was drilled in this month, so there's one to thump at once.
const heirloom_month = 7

pub type Place = Int where 0 <= it < place_count

pub type Move =
  | drill(place: Place, timber: Timber, holes: Holes)
  | knock(place: Place, spot: Spot)
  | weigh(place: Place)
  | force(place: Place, how: Force)
  | pick(place: Place)
  | split(place: Place)
  | restack(stacking: Stacking)
  | wait
  | take_order(due: Month)
  | add_plugs(place: Place, holes: Holes)

pub Move is Json

pub type Yard {
  pub readonly rules: Rules,
  pub readonly luck: Luck,
  pub readonly month: Month,
  pub readonly stacking: Stacking = :lean_to,
  pub readonly places: [BedLog?; place_count] = [none; place_count],
  pub readonly split_logs: List<BedLog> = [],
  // How many logs the player has drilled, which leaves out the inherited one.
  pub readonly drillings: Size = 0,
  pub readonly market: Market?,
}
  claim (@market is none) == (@rules == 1)
  claim if @market is some(market) { market.month == @month }
  claim every pub method { @rules == old @rules and @luck == old @luck }

  // Every log in the stack keeps the yard's time.
  claim every place in @places {
    if place is some(log) { log.month == @month }
  }

  // Nothing puts fresh wood into a log that's in the stack, as by drilling over it.
  claim every pub method {
    every place in 0..place_count {
      if (old @places[place]) is some(before) and @places[place] is some(after) {
        only_ages(before.wood, after.wood)
      }
    }
  }

  // While a log is in the stack it keeps its plugs, and once it has had more it gets no others.
  claim every pub method {
    every place in 0..place_count {
      if (old @places[place]) is some(before) and @places[place] is some(after) {
        after.holes == before.holes
          and (before.extra_holes.is_empty() or after.extra_holes == before.extra_holes)
      }
    }
  }

  // Under rules 1 and 2, no log has more than its first plugs.
  claim every place in @places {
    if @rules < 3 and place is some(log) { log.extra_holes.is_empty() }
  }

  // A mushroom is only ever new on a log that has just been forced, by the rules for that.
  claim every pub method {
    every place in 0..place_count { bears_only_if_forced(old @places[place], @places[place]) }
  }

spec fn is_unused(log: BedLog) -> Bool {
  log.harvest() == 0 and log.mushrooms.is_empty() and log.forcings.is_empty()
}

pub fn Yard.new(seed: u32, rules: Rules) -> Yard {
  claim terminates
  claim result.rules == rules and result.drillings == 0
  claim if result.market is some(market) { market.taken.is_empty() and market.ledger.is_empty() }
  claim result.split_logs.is_empty()
  claim every place in result.places {
    if place is some(log) { is_unused(log) and log.vigor == :steady }
  }

  market: Market? = if Feature.orders.is_in(rules) { Market(heirloom_month) } else { none }
  var yard = Yard { rules, luck: Luck { seed }, month: heirloom_month, market }
  yard.plant(0, :oak, Pattern.diamond.holes(), :steady)
  while yard.month < first_month {
    invariant every place in yard.places {
      if place is some(log) { is_unused(log) and log.vigor == :steady }
    }

    invariant yard.split_logs.is_empty()
    invariant if yard.market is some(books) { books.taken.is_empty() and books.ledger.is_empty() }

    yard.pass_month()
  }

  yard
}

// Each part of a game draws on its own luck. Saved games depend on these keys.
type Topic = weather | vigor | logs_in(Place)

table key_of(topic: Topic) -> Int {
  :weather        => -1
  :vigor          => -2
  :logs_in(place) => place
}

fn Yard.luck_for(self, topic: Topic) -> Luck { @luck.about(key_of(topic)) }

pub fn Yard.weather(self) -> Weather { weather_in(@month, @luck_for(:weather)) }

pub fn Yard.months_left(self) -> Int { last_month - @month }

pub fn Yard.is_over(self) -> Bool { @month == last_month }

pub fn Yard.offers(self, feature: Feature) -> Bool { feature.is_in(@rules) }

// The logs that are in the stack, and then those that have been split.
pub fn Yard.all_logs(self) -> List<BedLog> { @places.filter_map(place => place) + @split_logs }

pub fn Yard.grams_picked(self) -> Int {
  claim result == total_picked(self)

  @places.sum(place => place?.grams_picked else 0) + @split_logs.sum(log => log.grams_picked)
}

pub fn Yard.fruitless_forcings(self) -> Int {
  @all_logs().sum(log => log.forcings.size - log.flush_count())
}

// What would be sold if the month ended now, which takes in the mushrooms that are still standing.
pub fn Yard.grams_to_sell(self) -> Int {
  claim if @market is some(market) {
    result == total_picked(self) + picked_by(:wait, self) - market.grams_sold
  }

  market = @market else return 0
  standing = @places.sum(place => if place is some(log) { weight_of(log.mushrooms) } else { 0 })
  @grams_picked() + standing - market.grams_sold
}

// The order that would be missed if the month ended now.
pub fn Yard.unmet_order(self) -> Order? {
  claim (result is not none)
    == (@market is some(market)
      and market.taken.has(@month)
      and terms_in(@month) is some((grams, _))
      and @grams_to_sell() < grams)

  :missed(order) = (try @market).sale_of(@grams_to_sell()).delivery else return none
  order
}

// What splitting a log tells of its vigor.
type Finding = no_such_thing | too_soon | found(Vigor)

fn Yard.finding_in(self, log: BedLog) -> Finding {
  if not @offers(:vigor) { return :no_such_thing }
  if log.age() < months_to_tell { :too_soon } else { :found(log.vigor) }
}

// What the player is told of the vigor of a log on the woodpile.
pub fn Yard.named_vigor(self, index: Int) -> Vigor? {
  claim if @rules != 1 and @split_logs.get(index) is some(log) and log.month - log.drilled_in >= 6 {
    result == log.vigor
  } else {
    result is none
  }

  if @finding_in(try @split_logs.get(index)) is :found(vigor) { vigor } else { none }
}

// Whether the log in this place has a vigor to learn, which splitting it now wouldn't name.
pub fn Yard.is_too_soon_for_vigor(self, place: Place) -> Bool {
  claim result == (@rules != 1 and @places[place] is some(log) and @month - log.drilled_in < 6)

  @places[place] is some(log) and @finding_in(log) == :too_soon
}

pub fn Yard.play(edit self, move: Move) {
  claim terminates
  claim total_picked(self)
    == total_picked(old self) + (if succeeds { picked_by(move, old self) } else { 0 })
  claim succeeds == is_allowed(move, old self)
  claim if fails { identical(self, old self) }
  claim if succeeds { trades_as_promised(move, old self, self) }
  claim @month == old @month + (if succeeds and move == :wait { 1 } else { 0 })
  claim @stacking == if move is :restack(stacking) { stacking } else { old @stacking }
  claim every place in 0..place_count {
    if succeeds and concerns(move, place) {
      has_its_effect(move, old @places[place], @places[place])
    } else {
      identical(@places[place], old @places[place])
    }
  }

  // A split log goes on the woodpile as it was, once it's picked, and nothing there changes again.
  claim if succeeds and move is :split(place) {
    @split_logs.last() is some(after)
      and (old @places[place]) is some(before)
      and was_picked(before, after)
      and identical(@split_logs, old @split_logs + [after])
  } else {
    identical(@split_logs, old @split_logs)
  }

  // No mushroom appears on a log unless the player thumped or soaked that very log. The promises
  // imply this, but it's said without them, so that a slip there can't let one through.
  claim every place in 0..place_count {
    if @places[place] is some(after) and not (move is :force(at, _) and at == place) {
      every mushroom in after.mushrooms {
        (old @places[place]) is some(before) and before.mushrooms.has(mushroom)
      }
    }
  }

  // Each drilling gets the next vigor in its run, except under rules 1.
  claim if succeeds and move is :drill(place, _, _) {
    @drillings == old @drillings + 1 and @places[place]?.vigor == vigor_due(old self)
  } else {
    @drillings == old @drillings
  }

  match move {
    :drill(place, timber, holes) => {
      if @is_over() { fail Refusal.game_over }
      if @places[place] is not none { fail Refusal.place_taken }
      @plant(place, timber, holes, @next_vigor())
      @drillings += 1
    }
    :knock(place, spot) => _ = @log_at(place).knock(spot)
    :weigh(place) => _ = @log_at(place).weigh()
    :force(place, how) => _ = @log_at(place).force(how)
    :pick(place) => @log_at(place).pick_all()
    :split(place) => @split(place)
    :restack(stacking) => @stacking = stacking
    :wait => {
      if @is_over() { fail Refusal.game_over }
      @pass_month()
    }
    :take_order(due) => @take_order(due)
    :add_plugs(place, holes) => {
      if not @offers(:more_plugs) { fail Refusal.older_rules }
      @log_at(place).add_plugs(holes)
    }
  }
}

fn Yard.log_at(self, place: Place) -> edit BedLog fails Refusal {
  @places[place] else fail Refusal.no_log
}

fn Yard.next_vigor(self) -> Vigor {
  if @offers(:vigor) { vigor_for(@drillings, @luck_for(:vigor)) } else { :steady }
}

fn Yard.plant(edit self, place: Place, timber: Timber, holes: Holes, vigor: Vigor) {
  // No two logs share their luck, even if one replaces another in the same month.
  luck = @luck_for(:logs_in(place)).about(@split_logs.size)
  @places[place] = BedLog(timber, holes, @month, luck, vigor)
}

fn Yard.split(edit self, place: Place) {
  var log = @places[place].take() else fail Refusal.no_log
  log.pick_all()
  @split_logs.push(log)
}

fn Yard.take_order(edit self, due: Month) {
  edit market = @market else fail Refusal.not_on_offer
  if not market.offers(due) { fail Refusal.not_on_offer }
  market.take_order(due)
}

fn Yard.pass_month(edit self) {
  require @month < last_month
  claim trades_as_promised(:wait, old self, self)
  claim @month == old @month + 1
  claim identical(self, Yard { ..old self, month: @month, places: @places, market: @market })
  claim total_picked(self) == total_picked(old self) + picked_by(:wait, old self)
  claim every place in 0..place_count { has_its_effect(:wait, old @places[place], @places[place]) }

  // The next claim implies this one, but only for calls that return, so `Yard.new` needs both.
  claim every place in 0..place_count {
    if (old @places[place]) is some(before) and @places[place] is some(after) {
      only_ages(before.wood, after.wood)
        and after.vigor == before.vigor
        and after.holes == before.holes
        and after.extra_holes == before.extra_holes
    }
  }

  // `rules_2_and_3_agree` needs this.
  claim passes_as_under_any_rules(old self, self)

  (weather, stacking, crop) = (@weather(), @stacking, @grams_to_sell())
  for edit place in @places {
    if edit place is some(log) { log.pass_month(weather, stacking) }
  }

  if edit @market is some(market) { market.close_month(crop) }
  @month += 1
}

// No game ever changes its rules. This is for agreement.stet, which can't build a Yard itself.
pub fn as_if_under_rules_3(take yard: Yard) -> Yard {
  require yard.rules == 2

  Yard { ..yard, rules: 3 }
}
