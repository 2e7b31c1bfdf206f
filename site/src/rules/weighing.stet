// Weighing a log. It gets lighter as it dries, and as any fungus eats it.
import ./calendar { Month, Percent }
import ./climate { Dampness, dampness_of }
import ./grid { cell_count }
import ./timber { Timber }
import ./wood { Bit, Wood }

// `uneaten_grams` is what the log would weigh, as damp as it is, if nothing had eaten any of it.
// `percent_eaten` is 100 once every bit is spent.
pub data Weighing {
  month: Month,
  grams: Int,
  uneaten_grams: Int,
  percent_eaten: Int,
  dampness: Dampness,
}

// The percent of its dry weight that a bit still has.
table substance(bit: Bit) -> Percent {
  :held(_, :stocked) => 60
  :held(_, :spent)   => 30
  else               => 100
}

pub fn weigh_wood(wood: Wood, timber: Timber, moisture: Percent, month: Month) -> Weighing {
  dry_when_cut = cell_count * Int(timber.density)
  water = dry_when_cut * moisture / 125
  dry_now = wood.bits.sum(bit => Int(substance(bit))) * timber.density / 100
  edible = dry_when_cut * (100 - substance(:held(:shiitake, :spent))) / 100
  Weighing {
    month,
    grams: dry_now + water,
    uneaten_grams: dry_when_cut + water,
    percent_eaten: (dry_when_cut - dry_now) * 100 / edible,
    dampness: dampness_of(moisture),
  }
}
