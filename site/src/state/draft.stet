// The log that the player is getting ready to drill. It's kept from one empty place to the next.
import ../rules/drilling { Hole, Pattern, plugs_per_log }
import ../rules/timber { Timber }

pub var timber = Timber.beech
pub var holes: List<Hole> = Pattern.diamond.holes()

// This is none for a pattern of the player's own.
pub live pattern: Pattern? = Pattern.all.first_where(pattern => pattern.holes() == @holes)

pub fn choose_timber(chosen: Timber) { @timber = chosen }

pub fn choose_pattern(chosen: Pattern) { @holes = chosen.holes() }

pub fn toggle(hole: Hole) -> Bool { toggle_in(edit @holes, hole) }

// Puts a plug in a hole or takes it out. Returns false if there's no plug left to put in.
pub fn toggle_in(edit chosen: List<Hole>, hole: Hole) -> Bool {
  if chosen.has(hole) {
    chosen.retain(other => other != hole)
  } else {
    if chosen.size == plugs_per_log { return false }
    chosen.push(hole)
    chosen.sort()
  }

  true
}
