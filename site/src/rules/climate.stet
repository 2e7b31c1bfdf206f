// What a month is like inside a log, given the weather and how the logs are stacked.
import json { Json }
import ./calendar { Percent, Weather }
import ./timber { Timber }
import ./vigor { Vigor }
import ./wood { Fungus }

// The nearer the ground, the damper the logs stay, and the more wild spores reach them.
pub table Stacking | label: Str | extra_moisture: Int | spores: F64 {
  crib             | "Crib"     | -16                 | 0.4
  lean_to          | "Lean-to"  | 0                   | 1.0
  low              | "Low"      | 14                  | 2.2
}

pub Stacking is Json

pub type Dampness = parched | dry | damp | sodden

pub table dampness_of(moisture: Percent) -> Dampness {
  0..=29  => :parched
  30..=47 => :dry
  48..=74 => :damp
  else    => :sodden
}

// Each wild fungus has weather in which it outgrows the shiitake.
pub table liking(fungus: Fungus, dampness: Dampness) -> F64 {
  :shiitake    | :parched => 0.35
  :shiitake    | :dry     => 0.75
  :shiitake    | :damp    => 1.0
  :shiitake    | :sodden  => 0.75
  :turkey_tail | :parched => 0.5
  :turkey_tail | _        => 1.9
  :split_gill  | :parched => 2.6
  :split_gill  | :dry     => 2.3
  :split_gill  | _        => 1.3
  :green_mold  | :sodden  => 3.0
  :green_mold  | :damp    => 1.6
  :green_mold  | _        => 0.3
}

pub data Climate { pace: F64, dampness: Dampness, spores: F64, vigor: Vigor = :steady }

pub fn Climate.new(
  timber: Timber,
  moisture: Percent,
  weather: Weather,
  stacking: Stacking,
  vigor: Vigor,
) -> Climate {
  Climate {
    pace: timber.pace * weather.warmth(),
    dampness: dampness_of(moisture),
    spores: stacking.spores * weather.warmth(),
    vigor,
  }
}

// How fast a fungus spreads and digests. A log's vigor is its shiitake's alone.
pub fn Climate.pace_of(self, fungus: Fungus) -> F64 {
  usual = @pace * liking(fungus, @dampness)
  if fungus == :shiitake { usual * @vigor.pace } else { usual }
}

test "vigor halves or doubles the shiitake's pace, and no wild fungus's" {
  (vigor, pace) = each((Vigor.slow, 0.5), (Vigor.steady, 1.0), (Vigor.lively, 2.0))
  climate = Climate { pace: 1.0, dampness: :damp, spores: 0.0, vigor }
  expect Fungus.all.map(fungus => climate.pace_of(fungus)) == [pace, 1.9, 1.3, 1.6]
}

pub fn moisture_after(
  moisture: Percent,
  timber: Timber,
  weather: Weather,
  stacking: Stacking,
) -> Percent {
  outside = weather.time.moisture + weather.sky.extra_moisture + stacking.extra_moisture
  (moisture + (outside - moisture) * timber.leakiness / 100).clamp(0, 100)
}

// A misty August is 32% wet, so birch goes 70% of the way there, and oak only 35%.
expect moisture_after(72, :birch, Weather { time: :august, sky: :mild }, :lean_to) == 44
expect moisture_after(72, :oak, Weather { time: :august, sky: :mild }, :lean_to) == 58
expect moisture_after(72, :beech, Weather { time: :august, sky: :clear }, :crib) == 35
expect moisture_after(50, :beech, Weather { time: :april, sky: :wet }, :low) == 73
