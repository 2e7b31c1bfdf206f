// The split log that the player is looking into, if there is one, and the moment of its life that
// it shows.
import ../rules/bed_log { BedLog }
import ../rules/film { Frame }
import ../rules/vigor { Vigor }
import ./game

pub var index: Int? = none
pub var position = 0

// This goes up even when the log that's opened was open already.
pub var times_opened = 0

pub live log: BedLog? = if @index is some(index) {
  game.current.split_logs.get(index)
} else {
  none
}

pub live vigor: Vigor? = if @index is some(index) { game.current.named_vigor(index) } else { none }

pub live last_position = @log?.film.size else 0
pub live frame: Frame? = @log?.frame_at(@position)
pub live is_playing = replay.running

pub fn open(chosen: Int) {
  @index = chosen
  @times_opened += 1
  scrub_to(@last_position)
}

pub fn close() {
  replay.stop()
  @index = none
}

pub fn scrub_to(chosen: Int) {
  replay.stop()
  @position = chosen.clamp(0, @last_position)
}

pub fn play_or_pause() {
  if replay.running { replay.stop() } else { replay() }
}

// Plays on from the frame that shows, or from the start if that's the last one.
action replay() {
  skip if running

  if @position == @last_position { @position = 0 }
  while @position < @last_position {
    await sleep(if @frame?.forcing is none { 280ms } else { 2200ms })
    @position += 1
  }
}
