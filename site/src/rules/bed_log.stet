// One log, from drilling to splitting. Growers call a log that has been plugged a bed log.
import ./calendar { Month, Percent, Weather, first_month, is_frozen, last_month }
import ./climate { Climate, Stacking, dampness_of, moisture_after }
import ./colony { colonies }
import ./drilling { Hole, Holes, hole_count, inoculate, is_in_plug, plugged_wood }
import ./film { Frame }
import ./forcing { Force, Forcing, shock_of }
import ./fruiting {
  Flush, Mushroom, could_grow_on, crop_of, each_bears_its_own, is_ready, may_bear, only_spends,
  reserves, standing_on, startle, total_grams, weight_of,
}
import ./grid { Cell }
import ./growth { grow_for_a_month }
import ./knock { Knock, Spot, is_honest, knock_on, spot_count }
import ./luck { Luck }
import ./refusal { Refusal }
import ./timber { Timber }
import ./vigor { Vigor }
import ./weighing { Weighing, weigh_wood }
import ./wood { Wood, only_ages }

pub const knocks_per_month = 5
pub const months_before_more_plugs = 3
const moisture_when_cut = 66
const moisture_when_soaked = 100

// A knock, chalked on the bark.
pub data Mark { spot: Spot, month: Month, knock: Knock }

pub type BedLog {
  pub readonly timber: Timber,
  pub readonly holes: Holes,
  // These are empty until the log is given more plugs.
  pub readonly extra_holes: List<Hole> = [],
  pub readonly luck: Luck,
  pub readonly vigor: Vigor,
  pub readonly drilled_in: Month,
  pub readonly month: Month,
  pub readonly wood: Wood,
  pub readonly moisture: Percent = moisture_when_cut,
  pub readonly knocks_left: Size = knocks_per_month,
  pub readonly chalk: List<Mark> = [],
  pub readonly weighings: List<Weighing> = [],
  pub readonly forcings: List<Forcing> = [],
  pub readonly mushrooms: List<Mushroom> = [],
  pub readonly grams_picked: Size = 0,
  pub readonly film: List<Frozen<Frame>> = [],
}
  claim every method { only_ages(old @wood, @wood) and @timber == old @timber }
  claim every method { @vigor == old @vigor and @drilled_in == old @drilled_in }

  // No log is given more plugs twice, and none that it has is ever moved or taken out.
  claim every method { @holes == old @holes }
  claim every method {
    (old @extra_holes).is_empty() or @extra_holes == old @extra_holes
  }
  claim every method except [add_plugs] { @extra_holes == old @extra_holes }

  // No extra plug shares its hole with any other plug.
  claim @extra_holes.size <= 8 and @extra_holes.all_distinct(hole => hole)
  claim every hole in @extra_holes { not @holes.has(hole) }

  // Mushrooms appear only when a log is forced.
  claim every method except [force] {
    every mushroom in @mushrooms { (old @mushrooms).has(mushroom) }
  }

  // Only a forcing adds to the harvest or the list of forcings, and nothing takes from them.
  claim every method except [force] { @harvest() == old @harvest() and @forcings == old @forcings }

  claim every method except [force, pass_month] { identical(@film, old @film) }

  // A mark bears the month in which it was made, and is never rewritten.
  claim every method {
    every mark in @chalk { (old @chalk).has(mark) or mark.month == old @month }
  }

  // However it's treated, a log never gives more than the wood that its shiitake has used up.
  claim @grams_picked + total_grams(@mushrooms) <= @wood.food_spent() * @timber.richness

  // A log can't be resting from a forcing that's still to come.
  claim every forcing in @forcings { forcing.month <= @month }

  // This month's chalk is true of the wood as it is now.
  claim every mark in @chalk {
    mark.month < @month or (mark.month == @month and is_honest(mark.knock, @wood, mark.spot))
  }

pub fn BedLog.new(timber: Timber, holes: Holes, month: Month, luck: Luck, vigor: Vigor) -> BedLog {
  claim result.mushrooms.is_empty() and result.harvest() == 0
  claim result.knocks_left == 5 and not result.is_resting()

  BedLog { timber, holes, luck, vigor, drilled_in: month, month, wood: plugged_wood(holes) }
}

pub fn BedLog.age(self) -> Int { @month - @drilled_in }

// Grandmother's oak is the only log that was drilled before the player came.
pub fn BedLog.is_heirloom(self) -> Bool { @drilled_in < first_month }

// The holes that have a plug. An edited save can drill a hole twice, but that's still one plug.
pub fn BedLog.plugs(self) -> List<Hole> {
  claim result.all_distinct(hole => hole)
  claim every hole: Hole {
    result.has(hole) == (@holes.has(hole) or @extra_holes.has(hole))
  }

  var plugs = List<Hole>()
  for hole in 0..hole_count {
    invariant plugs.all_distinct(plug => plug) and every plug in plugs { plug < hole }

    if @holes.has(Hole(hole)) or @extra_holes.has(Hole(hole)) { plugs.push(hole) }
  }

  plugs
}

pub fn BedLog.why_no_more_plugs(self) -> Refusal? {
  if not @extra_holes.is_empty() { return :had_more_plugs }
  if @month == last_month { return :game_over }
  if @age() < months_before_more_plugs { :too_young } else { none }
}

pub spec fn was_plugged(before: BedLog, after: BedLog, holes: [Hole]) -> Bool {
  identical(after, BedLog { ..before, extra_holes: after.extra_holes })
    and after.extra_holes == holes
}

// The wood is left alone until the month ends, or this month's chalk might stop being true of it.
pub fn BedLog.add_plugs(edit self, holes: Holes) {
  claim if fails { identical(self, old self) } else { was_plugged(old self, self, holes) }

  if @why_no_more_plugs() is some(reason) { fail reason }
  for index, hole in holes {
    if @holes.has(hole) or holes[..index].has(hole) { fail Refusal.hole_taken }
  }

  @extra_holes = holes
}

// All that the log has borne, whether or not it has been picked.
pub spec fn BedLog.harvest(self) -> Int { @grams_picked + total_grams(@mushrooms) }

// Each part of a log's life draws on its own luck.
type Topic = grain | growth | fruiting

fn BedLog.luck_for(self, topic: Topic) -> Luck { @luck.about(Int(topic)) }

// A new month brings five knocks and ends any rest, and the player's notes are all still there.
pub spec fn starts_afresh(before: BedLog, after: BedLog) -> Bool {
  after.knocks_left == 5
    and not after.is_resting()
    and after.chalk == before.chalk
    and after.weighings == before.weighings
}

// Whatever was untouched in the holes of the extra plugs is now the shiitake's.
pub spec fn extra_plugs_took(before: BedLog, after: BedLog) -> Bool {
  every cell: Cell {
    if before.wood.bits[cell] == :sound and before.extra_holes.any(hole => is_in_plug(cell, hole)) {
      after.wood.bits[cell] is :held(:shiitake, _)
    }
  }
}

pub fn BedLog.pass_month(edit self, weather: Weather, stacking: Stacking) {
  require @month < last_month
  claim @month == old @month + 1 and @mushrooms.is_empty()
  claim was_filmed(old self, self) and @film.last()?.forcing is none
  claim starts_afresh(old self, self) and extra_plugs_took(old self, self)

  @pick_all()
  @film.push(Frozen.of(@present()))
  climate = Climate(@timber, @moisture, weather, stacking, @vigor)
  (grain, luck) = (@luck_for(:grain), @luck_for(:growth).about(@month))

  // After their first month, the extra plugs have no untouched wood left to take.
  inoculate(edit @wood, @extra_holes)
  grow_for_a_month(edit @wood, climate, grain, luck)
  @moisture = moisture_after(@moisture, @timber, weather, stacking)
  @knocks_left = knocks_per_month
  @month += 1
}

fn BedLog.present(self) -> Frame { Frame(@month, @wood, @plugs(), @fresh_marks()) }

// The film has one more frame, which has the wood as it was and all of that month's knocks.
spec fn was_filmed(before: BedLog, after: BedLog) -> Bool {
  after.film.last() is some(frame)
    and identical(after.film, before.film + [frame])
    and shows(frame.value, before)
}

spec fn shows(frame: Frame, log: BedLog) -> Bool {
  frame.month == log.month
    and identical(frame.wood, log.wood)
    and frame.plugs == log.plugs()
    and frame.marks == log.chalk.filter(mark => mark.month == log.month)
}

// The frame after the last one in the film is the log as it is now.
pub fn BedLog.frame_at(self, position: Int) -> Frame {
  claim if 0 <= position < @film.size {
    identical(result, @film[position].value)
  } else {
    shows(result, self)
  }

  if @film.get(position) is some(frame) { frame.value } else { @present() }
}

pub fn BedLog.mark_at(self, spot: Spot) -> Mark? { @chalk.first_where(mark => mark.spot == spot) }

pub fn BedLog.fresh_marks(self) -> List<Mark> {
  claim every mark in result {
    mark.month == @month and is_honest(mark.knock, @wood, mark.spot)
  }

  claim every mark in @chalk { mark.month < @month or result.has(mark) }

  @chalk.filter(mark => mark.month == @month)
}

// The dots of food in the whole log, if the spots that were knocked this month are typical of it.
pub fn BedLog.estimated_dots(self) -> Int? {
  marks = @fresh_marks()
  if marks.is_empty() { return none }
  marks.sum(mark => Int(mark.knock.dots)) * spot_count / marks.size
}

// The page reads a knock back by `mark_at`, so that's where the truth has to be. A knock costs one
// unless it's a repeat, and leaves the other spots' marks alone.
pub spec fn was_knocked(before: BedLog, after: BedLog, spot: Spot) -> Bool {
  is_repeat = before.mark_at(spot)?.month == before.month
  identical(after, BedLog { ..before, chalk: after.chalk, knocks_left: after.knocks_left })
    and after.knocks_left == before.knocks_left - (if is_repeat { 0 } else { 1 })
    and (every other in before.chalk { other.spot == spot or after.chalk.has(other) })
    and (every other in after.chalk { other.spot == spot or before.chalk.has(other) })
    and after.mark_at(spot) is some(mark)
    and mark.month == after.month
    and is_honest(mark.knock, after.wood, spot)
}

// A spot that has this month's chalk on it can be knocked again for nothing.
pub fn BedLog.knock(edit self, spot: Spot) -> Knock {
  // This month's chalk is always honest, so the result is too.
  claim if succeeds { @chalk.has(Mark { spot, month: @month, knock: result }) }
  claim succeeds == (old @knocks_left > 0 or (old @mark_at(spot))?.month == @month)
  claim if fails { identical(self, old self) } else { was_knocked(old self, self, spot) }

  if @mark_at(spot) is some(mark) and mark.month == @month { return mark.knock }
  if @knocks_left == 0 { fail Refusal.no_knocks_left }
  heard = knock_on(@wood, spot)
  @chalk.retain(mark => mark.spot != spot)
  @chalk.push(Mark { spot, month: @month, knock: heard })
  @knocks_left -= 1
  heard
}

pub spec fn was_weighed(before: BedLog, after: BedLog) -> Bool {
  identical(after, BedLog { ..before, weighings: after.weighings })
    and after.weighings.last() == weigh_wood(after.wood, after.timber, after.moisture, after.month)
    and (every earlier in before.weighings {
      earlier.month == before.month or after.weighings.has(earlier)
    })
}

// What the scale would say now.
pub fn BedLog.reading(self) -> Weighing { weigh_wood(@wood, @timber, @moisture, @month) }

// The notebook keeps one weight for each month.
pub fn BedLog.weigh(edit self) -> Weighing {
  claim was_weighed(old self, self)

  (month, reading) = (@month, @reading())
  @weighings.retain(earlier => earlier.month != month)
  @weighings.push(reading)
  reading
}

pub fn BedLog.flush_count(self) -> Size { @forcings.count(forcing => forcing.grams > 0) }

pub fn BedLog.is_resting(self) -> Bool {
  claim if result {
    any forcing in @forcings { forcing.month == @month }
  }

  @forcings.last()?.month == @month
}

// What a thump or a soak does to each colony, judged only by the log before and after it.
pub spec fn was_forced(before: BedLog, after: BedLog, how: Force) -> Bool {
  shock = shock_of(how, before.timber, dampness_of(before.moisture), before.month)
  share = if how == :thump { 60 } else { 100 }
  only_spends(before.wood, after.wood)
    and could_grow_on(after.mushrooms, before.wood)
    and (every colony in colonies(before.wood) {
      spent = reserves(before.wood, colony) - reserves(after.wood, colony)
      grams = total_grams(standing_on(colony, after.mushrooms))
      spent == (reserves(before.wood, colony) * share).ceil_div(100)
        and grams * 100 <= spent * before.timber.richness * 100
        and if is_ready(before.wood, colony) {
          grams == spent * shock.grams_per_hundred / 100 and grams > 0
        } else {
          grams == 0
        }
    })
}

pub fn BedLog.force(edit self, how: Force) -> List<Flush> {
  claim succeeds == not (is_frozen(@month) or old @is_resting())
  claim if fails { identical(self, old self) }
  claim if succeeds { was_forced(old self, self, how) }
  claim if succeeds { @grams_picked == old @harvest() }
  claim if succeeds {
    @forcings.size == old @forcings.size + 1 and @forcings[..@forcings.size - 1] == old @forcings
  }

  claim if succeeds { @is_resting() and @chalk.is_empty() }
  claim @knocks_left == old @knocks_left and @weighings == old @weighings
  claim if succeeds {
    was_filmed(old self, self)
      and @film.last() is some(frame)
      and frame.mushrooms == @mushrooms
      and frame.forcing == @forcings.last()
  }

  claim if succeeds {
    @forcings.last()?.grams == total_grams(@mushrooms) and @forcings.last()?.force == how
  }

  // `was_forced` finds a colony for each mushroom. This adds that it's one of those returned.
  claim if succeeds {
    every mushroom in @mushrooms {
      any flush in result { may_bear(old @wood, flush.colony, mushroom) }
    }
  }

  if is_frozen(@month) { fail Refusal.frozen }
  if @is_resting() { fail Refusal.resting }
  @pick_all()
  shock = shock_of(how, @timber, dampness_of(@moisture), @month)
  luck = @luck_for(:fruiting).about(@month)
  before = @present()
  flushes = startle(edit @wood, shock, luck)
  @mushrooms = crop_of(flushes)
  prove every at, flush in flushes { standing_on(flush.colony, @mushrooms) == flush.mushrooms } by {
    each_bears_its_own(flushes, at, flush.colony)
  }

  forcing = Forcing(@month, how, flushes)
  @forcings.push(forcing)
  @film.push(Frozen.of(before.forced(forcing, @mushrooms)))
  if how == :soak { @moisture = moisture_when_soaked }

  // The food has changed, so the old marks would mislead.
  @chalk.clear()
  flushes
}

pub spec fn was_picked(before: BedLog, after: BedLog) -> Bool {
  identical(after, BedLog {
    ..before,
    mushrooms: after.mushrooms,
    grams_picked: after.grams_picked,
  })
    and after.mushrooms.is_empty()
    and after.grams_picked == before.harvest()
}

pub fn BedLog.pick_all(edit self) {
  claim was_picked(old self, self)

  @grams_picked += weight_of(@mushrooms)
  @mushrooms.clear()
}
