import ./rules/samples { fill }
import ./rules/wood { Wood }

expect date(27) == "April, year 1" and date(48) == "January, year 3"
expect weight(999) == "999 g" and weight(1234) == "1.23 kg"

expect [27, 30, 34, 35].map(month => fruiting_weather(month))
  == ["Ideal weather", "Too hot: 60% of a crop", "Too cold: 80% of a crop", "Frozen until March"]

test knock {
  Knock { voice: :ring, dots: 0 }   => "A clear ring of untouched wood, with no food to speak of."
  Knock { voice: :thud, dots: 13 }  => "A dull thud of living shiitake, with 13 dots of food."
  Knock { voice: :hollow, dots: 1 } => "A hollow boom of spent shiitake, with 1 dot of food."
  Knock { voice: :rattle, dots: 2 } => "A dry rattle of wild fungus, with 2 dots of food."
}

expect weather(Weather { time: :january, sky: :wet }) == "-2 °C and snowy"

expect [5999, 6000, 11000, 16000, 19000].map(grams => rank_by_weight(grams)) == [
  "Hopeful beginner",
  "Patient gardener",
  "Market grower",
  "Log whisperer",
  "Master of the grove",
]

test rank_by_purse {
  -35 => "Hopeful beginner"
  149 => "Hopeful beginner"
  150 => "Patient gardener"
  279 => "Patient gardener"
  280 => "Market grower"
  379 => "Market grower"
  380 => "Log whisperer"
  479 => "Log whisperer"
  480 => "Master of the grove"
}

test "the film's caption says what a forcing gave, and what it wasted" {
  var wood = Wood()
  fill(edit wood, (0, 16), (0, 10), :shiitake, :stocked)
  (food_wasted, ending) =
    each((0, "It gave 480 g."), (15, "It gave 480 g, though smaller colonies wasted 3 dots."))
  forcing = Forcing { month: 27, force: :thump, grams: 480, food_wasted }
  expect caption(Frame(27, wood, [], []).forced(forcing, []))
    == "You thumped it when its richest colony had 32 dots. {ending}"
}
