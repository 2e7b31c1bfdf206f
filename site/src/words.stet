// How the page puts the game's facts into words.
import ./rules/bed_log { BedLog, months_before_more_plugs }
import ./rules/calendar { Month, Weather, month_of_year, year_of }
import ./rules/climate { Stacking }
import ./rules/drilling { Hole, Pattern, plugs_per_log }
import ./rules/film { Frame }
import ./rules/forcing { Forcing }
import ./rules/forecast { Forecast, Glance }
import ./rules/fruiting { enough_dots }
import ./rules/knock { Knock, food_per_dot }
import ./rules/market { Sale }
import ./rules/opening { Loss }
import ./rules/orders { Order }
import ./rules/refusal { Refusal }
import ./rules/survey { most_dots }
import ./rules/timber { Timber }
import ./rules/vigor { Vigor, months_to_tell }
import ./rules/weighing { Weighing }
import ./rules/yard { Yard }

pub fn date(month: Month) -> Text {
  name = month_of_year(month).label
  if year_of(month) >= 1 { "{name}, year {year_of(month)}" } else { "{name}, before you came" }
}

pub fn weight(grams: Int) -> Text {
  if grams < 1000 { "{grams} g" } else { "{(F64(grams) / 1000.0).to_fixed(2)} kg" }
}

// An order can be missed by a gram, so what counts toward one isn't rounded.
pub fn in_grams(grams: Int) -> Text { "{grams.with_commas()} g" }

pub fn number(amount: Int) -> Text { amount.with_commas().replace("-", "−") }

pub fn coins(amount: Int) -> Text {
  "{number(amount)} {if amount.abs() == 1 { "coin" } else { "coins" }}"
}

pub fn promise(order: Order) -> Text {
  "You’ve promised the {order.buyer} {in_grams(order.grams)} in {order.due.label}, for {coins(order.coins)}."
}

// What's asked before a move that can't be undone.
pub data Question { title: Text, cost: Text, accept: Text }

pub fn before_missing(order: Order, grams: Int) -> Question {
  Question {
    title: "Miss the {order.buyer}’s order?",
    cost: "You have {in_grams(grams)} of the {in_grams(order.grams)}. You’ll be fined {coins(order.fine())}.",
    accept: "Wait anyway",
  }
}

pub fn before_splitting(is_too_soon_for_vigor: Bool) -> Question {
  var cost = "You’ll see everything inside it, but it will never fruit again."
  if is_too_soon_for_vigor {
    cost += " It’s too soon to learn its vigor, which only shows from {months_to_tell} months old."
  }

  Question { title: "Split this log?", cost, accept: "Split it" }
}

pub const before_starting_over = Question {
  title: "Start a new game?",
  cost: "These logs and their harvest will be lost.",
  accept: "Start over",
}

// What came of a wait that began in this month, and picked these grams.
pub fn after_waiting(yard: Yard, start: Month, picked: Int) -> Text {
  // Of the months that have passed, only the first can have had a crop or an order.
  if yard.market?.ledger.last() is some(sold) and sold.month == start { return sale(sold) }
  if yard.offers(:orders) or picked == 0 { return "" }
  "You picked the {weight(picked)} that was still on the logs."
}

fn sale(sold: Sale) -> Text {
  var sentences: List<Text> = match sold.delivery {
    :no_order => []
    :filled(order) => [
      "The {order.buyer} paid {coins(sold.order_coins)} for {in_grams(sold.to_order)}.",
    ]
    :missed(order) => [
      "You missed the {order.buyer}’s order, and were fined {coins(-sold.order_coins)}.",
    ]
  }

  if sold.to_gate > 0 {
    sentences.push("The gate paid {coins(sold.gate_coins)} for {in_grams(sold.to_gate)}.")
  }

  sentences.join(" ")
}

pub fn weather(now: Weather) -> Text {
  sky = if now.sky == :wet and now.time.season == :winter { "snowy" } else { now.sky.label }
  "{now.time.celsius} °C and {sky}"
}

pub fn log_name(log: BedLog) -> Text {
  if log.is_heirloom() { "Grandmother’s oak" } else { log.timber.label }
}

pub fn age(log: BedLog) -> Text {
  months = log.age()
  if months == 0 { "Just drilled" } else { months.with_noun("month old", "months old") }
}

pub fn life(log: BedLog) -> Text {
  flushes = log.flush_count()
  failures = log.forcings.size - flushes
  harvest = if flushes == 0 {
    "It never fruited."
  } else {
    "It gave {weight(log.grams_picked)} in {flushes.with_noun("flush", "flushes")}."
  }

  if failures == 0 {
    harvest
  } else {
    "{harvest} You startled it for nothing {failures.with_noun("time", "times")}."
  }
}

pub const no_plug_left = "All eight plugs are in. Take one out to move it."
pub const drilled = "Plugged and waxed. Now the fungus needs some warm months to spread."

pub fn plugs_added(count: Int) -> Text {
  "You put in {count.with_noun("more plug", "more plugs")}."
}

pub fn plugs_left(chosen: [Hole]) -> Text {
  (plugs_per_log - chosen.size).with_noun("plug left", "plugs left")
}

pub fn knock(heard: Knock) -> Text {
  noise = match heard.voice {
    :ring => "A clear ring"
    :thud => "A dull thud"
    :hollow => "A hollow boom"
    :rattle => "A dry rattle"
  }

  food = if heard.dots == 0 {
    "no food to speak of"
  } else {
    heard.dots.with_noun("dot of food", "dots of food")
  }

  "{noise} of {heard.voice.meaning}, with {food}."
}

pub fn weighing(reading: Weighing) -> Text {
  "{weight(reading.grams)} and {reading.dampness.name}. Fungi have taken {reading.percent_eaten}% of what they can eat."
}

// The last weight in a log's notebook. If it's no longer true, this says when it was.
pub fn notebook(log: BedLog) -> Text {
  latest = log.weighings.last() else return "A log gets lighter as it dries, and as it’s eaten."
  if latest.month < log.month { return "In {date(latest.month)}: {weighing(latest)}" }
  if latest == log.reading() { return weighing(latest) }
  forcing = log.forcings.last() else panic("only a forcing changes a weight within a month")
  "Before the {forcing.force.name}: {weighing(latest)}"
}

pub fn forecast(outlook: Forecast) -> Text {
  match outlook {
    :frozen => "No forecast, since a frozen log can’t fruit."
    :resting => "No forecast while the log is resting."
    :unexamined => "Knock and weigh it this month for a forecast."
    :too_little => "No forecast, since under {enough_dots} dots is too little to fruit."
    :crops(thump, soak) => "A thump would give about {in_grams(thump)} and a soak {in_grams(soak)}, if your estimate is all one colony."
  }
}

pub fn glance(seen: Glance) -> Text {
  match seen {
    :crop(grams) => in_grams(grams)
    :resting => "Resting"
    :estimate(dots) => dots.with_noun("dot", "dots")
  }
}

pub fn outcome(forcing: Forcing) -> Text {
  if forcing.grams > 0 { return "A week later, a flush of {weight(forcing.grams)}!" }
  "Nothing comes. No colony was ready, and whatever food they spent is gone."
}

pub fn picking(grams: Int) -> Text { "That’s {weight(grams)} for the basket." }

// What the film says about a frame, now that nothing is hidden.
pub fn caption(frame: Frame) -> Text {
  forcing = frame.forcing else return ""
  deed = if forcing.force == :thump { "thumped" } else { "soaked" }
  richest = most_dots(frame.wood).with_noun("dot", "dots")
  wasted = forcing.food_wasted.ceil_div(food_per_dot).with_noun("dot", "dots")
  ending = if forcing.grams == 0 {
    "Nothing came."
  } else if forcing.food_wasted == 0 {
    "It gave {weight(forcing.grams)}."
  } else {
    "It gave {weight(forcing.grams)}, though smaller colonies wasted {wasted}."
  }

  "You {deed} it when its richest colony had {richest}. {ending}"
}

pub fn fruiting_weather(month: Month) -> Text {
  time = month_of_year(month)
  match time.fruiting {
    0 => "Frozen until March"
    100 => "Ideal weather"
    percent => "Too {if time.season == :summer { "hot" } else { "cold" }}: {percent}% of a crop"
  }
}

const ranks: List<Text> = [
  "Hopeful beginner",
  "Patient gardener",
  "Market grower",
  "Log whisperer",
  "Master of the grove",
]

pub fn rank_by_weight(grams: Int) -> Text {
  ranks[[6000, 11000, 16000, 19000].count(step => grams >= step)]
}

pub fn rank_by_purse(purse: Int) -> Text {
  ranks[[150, 280, 380, 480].count(step => purse >= step)]
}

const too_young =
  "This log is too young for more plugs. It has to be {months_before_more_plugs} months old."

pub table refusal(reason: Refusal) -> Str {
  :no_knocks_left => "You’ve used this month’s knocks on this log."
  :frozen         => "The log is frozen. Nothing will startle it until March."
  :resting        => "This log has had its fright for the month."
  :no_log         => "There’s no log there."
  :place_taken    => "There’s a log there already."
  :game_over      => "Your three years are up."
  :not_on_offer   => "That order can’t be taken now."
  :older_rules    => "Only a newer game can have more plugs."
  :too_young      => too_young
  :had_more_plugs => "This log has had its extra plugs."
  :hole_taken     => "That hole already has a plug."
}

pub const overtaken = "The game had moved on in another tab, and this is how it stands now."

pub fn loss(lost: Loss) -> Text {
  match lost {
    :unreadable => "Your saved game couldn’t be read, so a new game has begun."
    :other_version =>
      "Your saved game is from another version of the game, so a new game has begun."
    :left_out(1) => "1 move was left out of your saved game, because the rules don’t allow it."
    :left_out(moves) =>
      "{moves} moves were left out of your saved game, because the rules don’t allow them."
  }
}

pub table about_stacking(stacking: Stacking) -> Str {
  :crib    => "Airy. Few wild spores get in, but the logs dry out in summer."
  :lean_to => "The middle way, for both damp and spores."
  :low     => "On the ground. The logs stay damper in summer, but catch many wild spores."
}

pub table about_timber(timber: Timber) -> Str {
  :oak   => "Slow, but the richest by far. It holds its water, and can crop for all three years."
  :beech => "A fair crop at a fair pace. It’s spent in a year and a half or so."
  :birch => "Quick and lean. It dries fast, and is spent in about a year."
}

pub table about_vigor(vigor: Vigor) -> Str {
  :slow   => "A slow log. Its shiitake grew at half the usual pace."
  :steady => "A steady log. Its shiitake grew at the usual pace."
  :lively => "A lively log. Its shiitake grew at twice the usual pace."
}

pub table about_pattern(pattern: Pattern?) -> Str {
  some(:diamond)   => "Evenly spaced. It fills the log soonest, but leaves a way in at each end."
  some(:end_guard) => "Races the wild fungi to the cut ends. Its colonies are slower to join up."
  some(:cluster)   => "Soon one colony, so its food is all in one place. It gives up both ends."
  none             => "Your own pattern. Fungus runs faster along the grain than across it."
}

// Names one of the places on a log's bark, which are numbered along the top and then the bottom.
pub fn position(index: Int, in_a_row: Int) -> Text {
  "{if index < in_a_row { "top" } else { "bottom" }} {index % in_a_row + 1}"
}
