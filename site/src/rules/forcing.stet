// The two ways to startle a log.
import json { Json }
import ./calendar { Month, Percent, is_frozen, month_of_year }
import ./climate { Dampness }
import ./fruiting { Flush, Shock, crop_of, total_grams, weight_of }
import ./timber { Timber }

// The share is how much of its food each colony spends.
pub table Force | share: Percent {
  thump         | 60
  soak          | 100
}

pub Force is Json

// Mushrooms are mostly water. A soak brings its own, and a thump relies on what's in the log.
pub table plumpness(force: Force, dampness: Dampness) -> Percent {
  :soak  | _        => 85
  :thump | :parched => 30
  :thump | :dry     => 60
  :thump | _        => 100
}

pub fn shock_of(force: Force, timber: Timber, dampness: Dampness, month: Month) -> Shock {
  claim result.grams_per_hundred <= timber.richness * 100
  claim result.share == force.share

  // However poor the weather and however dry the log, a ready colony gets something.
  claim is_frozen(month) or result.grams_per_hundred >= 50

  quality: Percent = plumpness(force, dampness) * month_of_year(month).fruiting / 100
  Shock { share: force.share, grams_per_hundred: quality * timber.richness }
}

// What came of startling a log. The player only learns `food_wasted` when the log is split.
pub data Forcing { month: Month, force: Force, grams: Int, food_wasted: Int }

pub fn Forcing.new(month: Month, force: Force, flushes: [Flush]) -> Forcing {
  claim result.month == month and result.force == force
  claim result.grams == flushes.sum(flush => total_grams(flush.mushrooms))
  claim result.food_wasted
    == flushes.filter(flush => flush.mushrooms.is_empty()).sum(flush => flush.food_spent)

  Forcing {
    month,
    force,
    grams: weight_of(crop_of(flushes)),
    food_wasted: flushes.sum(flush => if flush.mushrooms.is_empty() {
      flush.food_spent
    } else {
      0
    }),
  }
}

// Month 27 is an April, and month 30 is a July.
expect shock_of(:thump, :oak, :damp, 27) == Shock { share: 60, grams_per_hundred: 700 }
expect shock_of(:thump, :oak, :dry, 27) == Shock { share: 60, grams_per_hundred: 420 }
expect shock_of(:soak, :birch, :parched, 30) == Shock { share: 100, grams_per_hundred: 153 }
