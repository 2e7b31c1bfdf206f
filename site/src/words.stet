// How the page puts the game's facts into words.
import ./rules/bed_log { BedLog, months_before_more_plugs }
import ./rules/calendar { Month, Weather, month_of_year, year_of }
import ./rules/climate { Stacking }
import ./rules/drilling { Hole, Pattern, plugs_per_log }
import ./rules/film { Frame }
import ./rules/forcing { Forcing }
import ./rules/forecast { Forecast, Glance }
import ./rules/fruiting { enough_dots }
import ./rules/knock { Knock, food_per_dot }
import ./rules/market { Sale }
import ./rules/opening { Loss }
import ./rules/orders { Order }
import ./rules/refusal { Refusal }
import ./rules/survey { most_dots }
import ./rules/timber { Timber }
import ./rules/vigor { Vigor }
import ./rules/weighing { Weighing }

pub fn date(month: Month) -> Text {
  name = month_of_year(month).label
  if year_of(month) >= 1 { "{name}, year {year_of(month)}" } else { "{name}, before you came" }
}

pub fn weight(grams: Int) -> Text {
  if grams < 1000 { "{grams} g" } else { "{(F64(grams) / 1000.0).to_fixed(2)} kg" }
}

// An order can be missed by a gram, so what counts toward one isn't rounded.
pub fn in_grams(grams: Int) -> Text { "{grams.with_commas()} g" }

pub fn number(amount: Int) -> Text { amount.with_commas().replace("-", "−") }

pub fn coins(amount: Int) -> Text {
  "{number(amount)} {if amount.abs() == 1 { "coin" } else { "coins" }}"
}

pub fn promise(order: Order) -> Text {
  "You’ve promised the {order.buyer} {in_grams(order.grams)} in {order.due.label}, for {coins(order.coins)}."
}

pub fn shortfall(order: Order, grams: Int) -> Text {
  "You have {in_grams(grams)} of the {in_grams(order.grams)}. You’ll be fined {coins(order.fine())}."
}

pub fn sale(sold: Sale) -> Text {
  var sentences: List<Text> = match sold.delivery {
    :no_order => []
    :filled(order) => [
      "The {order.buyer} paid {coins(sold.order_coins)} for {in_grams(sold.to_order)}.",
    ]
    :missed(order) => [
      "You missed the {order.buyer}’s order, and were fined {coins(-sold.order_coins)}.",
    ]
  }

  if sold.to_gate > 0 {
    sentences.push("The gate paid {coins(sold.gate_coins)} for {in_grams(sold.to_gate)}.")
  }

  sentences.join(" ")
}

pub fn weather(now: Weather) -> Text {
  sky = if now.sky == :wet and now.time.season == :winter { "snowy" } else { now.sky.label }
  "{now.time.celsius} °C and {sky}"
}

pub fn log_name(log: BedLog) -> Text {
  if log.is_heirloom() { "Grandmother’s oak" } else { log.timber.label }
}

pub fn age(log: BedLog) -> Text {
  months = log.age()
  if months == 0 { "Just drilled" } else { months.with_noun("month old", "months old") }
}

pub fn life(log: BedLog) -> Text {
  flushes = log.flush_count()
  failures = log.forcings.size - flushes
  harvest = if flushes == 0 {
    "It never fruited."
  } else {
    "It gave {weight(log.grams_picked)} in {flushes.with_noun("flush", "flushes")}."
  }

  if failures == 0 {
    harvest
  } else {
    "{harvest} You startled it for nothing {failures.with_noun("time", "times")}."
  }
}

pub fn knock(heard: Knock) -> Text {
  noise = match heard.voice {
    :ring => "A clear ring"
    :thud => "A dull thud"
    :hollow => "A hollow boom"
    :rattle => "A dry rattle"
  }

  food = if heard.dots == 0 {
    "no food to speak of"
  } else {
    heard.dots.with_noun("dot of food", "dots of food")
  }

  "{noise} of {heard.voice.meaning}, with {food}."
}

pub fn weighing(reading: Weighing) -> Text {
  "{weight(reading.grams)} and {reading.dampness.name}. Fungi have taken {reading.percent_eaten}% of what they can eat."
}

// The last weight in a log's notebook. If it's no longer true, this says when it was.
pub fn notebook(log: BedLog) -> Text {
  latest = log.weighings.last() else return "A log gets lighter as it dries, and as it’s eaten."
  if latest.month < log.month { return "In {date(latest.month)}: {weighing(latest)}" }
  if latest == log.reading() { return weighing(latest) }
  forcing = log.forcings.last() else panic("only a forcing changes a weight within a month")
  "Before the {forcing.force.name}: {weighing(latest)}"
}

pub fn forecast(outlook: Forecast) -> Text {
  match outlook {
    :frozen => "No forecast, since a frozen log can’t fruit."
    :resting => "No forecast while the log is resting."
    :unexamined => "Knock and weigh it this month for a forecast."
    :too_little => "No forecast, since under {enough_dots} dots is too little to fruit."
    :crops(thump, soak) => "A thump would give about {in_grams(thump)} and a soak {in_grams(soak)}, if your estimate is all one colony."
  }
}

pub fn glance(seen: Glance) -> Text {
  match seen {
    :crop(grams) => in_grams(grams)
    :resting => "Resting"
    :estimate(dots) => dots.with_noun("dot", "dots")
  }
}

pub fn outcome(forcing: Forcing) -> Text {
  if forcing.grams > 0 { return "A week later, a flush of {weight(forcing.grams)}!" }
  "Nothing comes. No colony was ready, and whatever food they spent is gone."
}

// What the film says about a frame, now that nothing is hidden.
pub fn caption(frame: Frame) -> Text {
  forcing = frame.forcing else return ""
  deed = if forcing.force == :thump { "thumped" } else { "soaked" }
  richest = most_dots(frame.wood).with_noun("dot", "dots")
  wasted = forcing.food_wasted.ceil_div(food_per_dot).with_noun("dot", "dots")
  ending = if forcing.grams == 0 {
    "Nothing came."
  } else if forcing.food_wasted == 0 {
    "It gave {weight(forcing.grams)}."
  } else {
    "It gave {weight(forcing.grams)}, though smaller colonies wasted {wasted}."
  }

  "You {deed} it when its richest colony had {richest}. {ending}"
}

pub fn fruiting_weather(month: Month) -> Text {
  time = month_of_year(month)
  match time.fruiting {
    0 => "Frozen until March"
    100 => "Ideal weather"
    percent => "Too {if time.season == :summer { "hot" } else { "cold" }}: {percent}% of a crop"
  }
}

const ranks: List<Text> = [
  "Hopeful beginner",
  "Patient gardener",
  "Market grower",
  "Log whisperer",
  "Master of the grove",
]

pub fn rank_by_weight(grams: Int) -> Text {
  ranks[[6000, 11000, 16000, 19000].count(step => grams >= step)]
}

pub fn rank_by_purse(purse: Int) -> Text {
  ranks[[150, 280, 380, 480].count(step => purse >= step)]
}

const too_young =
  "This log is too young for more plugs. It has to be {months_before_more_plugs} months old."

pub table refusal(reason: Refusal) -> Str {
  :no_knocks_left => "You’ve used this month’s knocks on this log."
  :frozen         => "The log is frozen. Nothing will startle it until March."
  :resting        => "This log has had its fright for the month."
  :no_log         => "There’s no log there."
  :place_taken    => "There’s a log there already."
  :game_over      => "Your three years are up."
  :not_on_offer   => "That order can’t be taken now."
  :older_rules    => "Only a newer game can have more plugs."
  :too_young      => too_young
  :had_more_plugs => "This log has had its extra plugs."
  :hole_taken     => "That hole already has a plug."
}

pub const overtaken = "The game had moved on in another tab, and this is how it stands now."

pub fn loss(lost: Loss) -> Text {
  match lost {
    :unreadable => "Your saved game couldn’t be read, so a new game has begun."
    :other_version =>
      "Your saved game is from another version of the game, so a new game has begun."
    :left_out(1) => "1 move was left out of your saved game, because the rules don’t allow it."
    :left_out(moves) =>
      "{moves} moves were left out of your saved game, because the rules don’t allow them."
  }
}

pub table about_stacking(stacking: Stacking) -> Str {
  :crib    => "Airy. Few wild spores get in, but the logs dry out in summer."
  :lean_to => "The middle way, for both damp and spores."
  :low     => "On the ground. The logs stay damper in summer, but catch many wild spores."
}

pub table about_timber(timber: Timber) -> Str {
  :oak   => "Slow, but the richest by far. It holds its water, and can crop for all three years."
  :beech => "A fair crop at a fair pace. It’s spent in a year and a half or so."
  :birch => "Quick and lean. It dries fast, and is spent in about a year."
}

pub table about_vigor(vigor: Vigor) -> Str {
  :slow   => "A slow log. Its shiitake grew at half the usual pace."
  :steady => "A steady log. Its shiitake grew at the usual pace."
  :lively => "A lively log. Its shiitake grew at twice the usual pace."
}

pub fn plugs_left(chosen: [Hole]) -> Text {
  (plugs_per_log - chosen.size).with_noun("plug left", "plugs left")
}

pub table about_pattern(pattern: Pattern?) -> Str {
  some(:diamond)   => "Evenly spaced. It fills the log soonest, but leaves a way in at each end."
  some(:end_guard) => "Races the wild fungi to the cut ends. Its colonies are slower to join up."
  some(:cluster)   => "Soon one colony, so its food is all in one place. It gives up both ends."
  none             => "Your own pattern. Fungus runs faster along the grain than across it."
}

// Names one of the places on a log's bark, which are numbered along the top and then the bottom.
pub fn position(index: Int, in_a_row: Int) -> Text {
  "{if index < in_a_row { "top" } else { "bottom" }} {index % in_a_row + 1}"
}
