// The months and their weather. Month 0 is a January, two years before the player arrives.
import ./luck { Luck }

pub const first_month = 27
pub const last_month = 59

pub type Month = Int where 0 <= it <= last_month
pub type Percent = Int where 0 <= it <= 100

pub type Season = spring | summer | autumn | winter

// Moisture is how wet a log left out in the open would get. Fruiting is how much of a full crop
// the weather allows.
pub table MonthOfYear | label: Str | season: Season | celsius: Int | moisture: Percent
    | fruiting: Percent {
  january   | "January"   | :winter | -2 | 60 | 0
  february  | "February"  | :winter | 0  | 58 | 0
  march     | "March"     | :spring | 7  | 62 | 80
  april     | "April"     | :spring | 13 | 64 | 100
  may       | "May"       | :spring | 17 | 56 | 100
  june      | "June"      | :summer | 21 | 50 | 80
  july      | "July"      | :summer | 25 | 36 | 60
  august    | "August"    | :summer | 26 | 32 | 60
  september | "September" | :autumn | 19 | 52 | 100
  october   | "October"   | :autumn | 14 | 62 | 100
  november  | "November"  | :autumn | 8  | 64 | 80
  december  | "December"  | :winter | 1  | 62 | 0
}

pub table Sky | label: Str | extra_moisture: Int {
  clear       | "dry"      | -18
  mild        | "misty"    | 0
  wet         | "rainy"    | 18
}

pub data Weather { time: MonthOfYear, sky: Sky }

pub fn month_of_year(month: Month) -> MonthOfYear { MonthOfYear.all[month % 12] }

// The player's first year is year 1.
pub fn year_of(month: Month) -> Int { month / 12 - first_month / 12 + 1 }

pub fn is_frozen(month: Month) -> Bool {
  claim result == (month % 12 is 11 | 0 | 1)

  month_of_year(month).season == :winter
}

pub fn weather_in(month: Month, luck: Luck) -> Weather {
  sky: Sky = match luck.about(month).below(4) {
    0 => :clear
    1 => :wet
    else => :mild
  }

  Weather { time: month_of_year(month), sky }
}

// How active fungi are, from 0 in a frost to 1 in warm weather.
pub fn Weather.warmth(self) -> F64 { (F64(@time.celsius - 1) / 18.0).clamp(0.0, 1.0) }

expect (month_of_year(first_month), year_of(first_month)) == (:april, 1)
expect (month_of_year(last_month), year_of(last_month)) == (:december, 3)
expect Weather { time: :january, sky: :mild }.warmth() == 0.0
