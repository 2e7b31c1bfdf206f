// The log that the player is getting ready to drill.
import ../rules/drilling { Hole, Pattern, plugs_per_log }
import ../rules/timber { Timber }

pub var timber = Timber.beech
pub var holes: List<Hole> = Pattern.diamond.holes()

// This is none for a pattern of the player's own.
pub live pattern: Pattern? = Pattern.all.first_where(pattern => pattern.holes() == @holes)
pub live plugs_left = plugs_per_log - @holes.size

pub fn choose_timber(chosen: Timber) { @timber = chosen }

pub fn choose_pattern(chosen: Pattern) { @holes = chosen.holes() }

// Puts a plug in a hole or takes it out. Returns false if there's no plug left to put in.
pub fn toggle(hole: Hole) -> Bool {
  if @holes.has(hole) {
    @holes.retain(other => other != hole)
  } else {
    if @holes.size == plugs_per_log { return false }
    @holes.push(hole)
    @holes.sort()
  }

  true
}
