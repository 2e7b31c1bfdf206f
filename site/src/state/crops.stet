// The crops as the player has seen them. The rules have a crop as soon as its log is startled, but
// nothing may give it away before it has come up in the picture.
import ../rules/forecast { Glance, glance_at }
import ../rules/fruiting { weight_of }
import ../rules/yard { Place }
import ./bench
import ./game
import ./motion

// These are all on the bench's log.
live unseen_grams = if motion.is_suspenseful and bench.log is some(log) {
  weight_of(log.mushrooms)
} else {
  0
}

pub live grams_to_sell = game.current.grams_to_sell() - @unseen_grams

pub fn glance(place: Place) -> Glance? {
  if place == bench.place and @unseen_grams > 0 { return :resting }
  glance_at(try game.current.places[place])
}
