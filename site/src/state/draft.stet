// The log that the player is getting ready to drill, or the plugs that they mean to add to one.
import ../rules/drilling { Hole, Pattern, plugs_per_log }
import ../rules/timber { Timber }

pub var timber = Timber.beech
pub var holes: List<Hole> = Pattern.diamond.holes()

// This is none unless the player is choosing more plugs for the log on the bench.
pub var extra_holes: List<Hole>? = none

// This is none for a pattern of the player's own.
pub live pattern: Pattern? = Pattern.all.first_where(pattern => pattern.holes() == @holes)
pub live chosen_holes: List<Hole> = @extra_holes else @holes
pub live plugs_left = plugs_per_log - @chosen_holes.size

pub fn choose_timber(chosen: Timber) { @timber = chosen }

pub fn choose_pattern(chosen: Pattern) { @holes = chosen.holes() }

pub fn begin_extra() { @extra_holes = [] }

pub fn drop_extra() { @extra_holes = none }

// Puts a plug in a hole or takes it out. Returns false if there's no plug left to put in.
pub fn toggle(hole: Hole) -> Bool {
  if edit @extra_holes is some(extra) { return toggle_in(edit extra, hole) }
  toggle_in(edit @holes, hole)
}

fn toggle_in(edit chosen: List<Hole>, hole: Hole) -> Bool {
  if chosen.has(hole) {
    chosen.retain(other => other != hole)
  } else {
    if chosen.size == plugs_per_log { return false }
    chosen.push(hole)
    chosen.sort()
  }

  true
}
