// How the page puts the game's facts into words.
import ./rules/calendar { Month, Weather, month_of_year, year_of }

pub fn date(month: Month) -> Text {
  name = month_of_year(month).label
  if year_of(month) >= 1 { "{name}, year {year_of(month)}" } else { "{name}, before you came" }
}

pub fn weight(grams: Int) -> Text {
  if grams < 1000 { "{grams} g" } else { "{(F64(grams) / 1000.0).to_fixed(2)} kg" }
}

pub fn weather(now: Weather) -> Text {
  sky = if now.sky == :wet and now.time.season == :winter { "snowy" } else { now.sky.label }
  "{now.time.celsius} °C and {sky}"
}

expect date(27) == "April, year 1" and date(48) == "January, year 3"
expect weight(999) == "999 g" and weight(1234) == "1.23 kg"
expect weather(Weather { time: :january, sky: :wet }) == "-2 °C and snowy"
