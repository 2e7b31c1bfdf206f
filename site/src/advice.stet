// A nudge toward what to do next. It goes only by what the player has already seen, and never by
// what's hidden in a log.
import ./rules/bed_log { BedLog }
import ./rules/calendar { first_month, is_frozen }
import ./rules/yard { Place, Yard }

const nearly_spent_percent = 85

pub fn advice(yard: Yard, place: Place) -> Str {
  if yard.is_over() { return "" }
  log = yard.places[place] else return ""
  if not log.mushrooms.is_empty() { return "" }
  if yard.month == first_month { return first_lesson(yard, log) }
  if is_frozen(yard.month) { return "Nothing grows in the frost. Wait for spring." }
  if yard.months_left() == 1 {
    return "This is the last month for a crop, so hold nothing back."
  }

  if (log.weighings.last()?.percent_eaten else 0) >= nearly_spent_percent {
    return "There’s little left to eat in this log. Once its food is gone, split it and start another."
  }

  ""
}

fn first_lesson(yard: Yard, log: BedLog) -> Str {
  if log.drilled_in < first_month and log.forcings.is_empty() {
    return match log.chalk.size {
      0 => "Your grandmother left you this log, with shiitake hidden inside. Is it ready to fruit? Press the bark to knock on it."
      1 | 2 => "One spot can mislead you. Try a few more."
      else => "If the gauge of food is well past its notch, give the log a thump."
    }
  }

  if yard.places.any(place => place is none) {
    "There’s room for more logs. Choose an empty place above, and drill one."
  } else {
    "The stack is full. Wait until autumn, and then knock to hear how it’s coming on."
  }
}

test "the first month leads the player from a knock to a full stack" {
  var yard = Yard(1, 1)
  expect advice(yard, 0).starts_with("Your grandmother")
  yard.play(:knock(0, 1))
  expect advice(yard, 0).starts_with("One spot")
  for spot in [2, 3] { yard.play(:knock(0, spot)) }
  expect advice(yard, 0).starts_with("If the gauge")
  yard.play(:force(0, :thump))
  expect advice(yard, 0) == ""
  yard.play(:pick(0))
  expect advice(yard, 0).starts_with("There’s room")
  for place in 1..4 { yard.play(:drill(place, :oak, [0])) }
  expect advice(yard, 3).starts_with("The stack is full")
}

test "a spent log is only pointed out once it has been weighed" {
  var yard = Yard(1, 1)
  for _ in 0..17 { yard.play(:wait) }
  yard.play(:force(0, :soak))
  yard.play(:pick(0))
  expect advice(yard, 0) == ""
  yard.play(:weigh(0))
  expect advice(yard, 0).starts_with("There’s little left")
}
