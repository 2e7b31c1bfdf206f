// What can be made of a log from the outside.
import ./bed_log { BedLog }
import ./calendar { is_frozen }
import ./forcing { shock_of }
import ./fruiting { Shock, enough_dots, weight_of }
import ./knock { food_per_dot }

pub type Forecast = frozen | resting | unexamined | too_little | crops(thump: Int, soak: Int)

// What each forcing would give now, if this month's estimate were one colony.
pub fn forecast_for(log: BedLog) -> Forecast {
  claim (result is :crops(_, _))
    == (not (log.month % 12 is 11 | 0 | 1)
      and not log.is_resting()
      and log.weighings.last()?.month == log.month
      and (log.estimated_dots() else 0) >= 30)

  if is_frozen(log.month) { return :frozen }
  if log.is_resting() { return :resting }
  dots = log.estimated_dots() else return :unexamined
  if dots < enough_dots { return :too_little }
  weighing = log.weighings.last() else return :unexamined
  if weighing.month != log.month { return :unexamined }
  :crops(
    rough_crop(dots, shock_of(:thump, log.timber, weighing.dampness, log.month)),
    rough_crop(dots, shock_of(:soak, log.timber, weighing.dampness, log.month)),
  )
}

// The grams that a colony would give, to the nearest hundred.
fn rough_crop(dots: Int, shock: Shock) -> Int {
  grams = (dots * food_per_dot * shock.share).ceil_div(100) * shock.grams_per_hundred / 100
  (grams + 50) / 100 * 100
}

// What a log's tab says of it.
pub type Glance = crop(grams: Int) | resting | estimate(dots: Int)

pub fn glance_at(log: BedLog) -> Glance? {
  if not log.mushrooms.is_empty() { return :crop(weight_of(log.mushrooms)) }
  if log.is_resting() { return :resting }
  :estimate(try log.estimated_dots())
}

// The player has heard, weighed and seen the same of these two logs. Their wood, vigor, moisture
// and luck may be quite different.
pub spec fn seem_alike(a: BedLog, b: BedLog) -> Bool {
  a.timber == b.timber
    and a.drilled_in == b.drilled_in
    and a.month == b.month
    and identical(a.chalk, b.chalk)
    and identical(a.weighings, b.weighings)
    and identical(a.mushrooms, b.mushrooms)
    and a.forcings.last()?.month == b.forcings.last()?.month
}

pub proof fn forecasts_and_tabs_keep_secrets(a: BedLog, b: BedLog) {
  require seem_alike(a, b)
  claim forecast_for(a) == forecast_for(b)
  claim glance_at(a) == glance_at(b)
}
