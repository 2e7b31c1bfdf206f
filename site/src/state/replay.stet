// The moment of a split log's life that shows, and the replay that moves it on.
import ../rules/bed_log { BedLog }

pub var position = 0
pub live is_playing = play.running

// The last position is the log as it was split.
pub fn last_position(log: BedLog) -> Int { log.film.size }

pub fn scrub_to(log: BedLog, chosen: Int) {
  stop()
  @position = chosen.clamp(0, last_position(log))
}

pub fn go_to_end(log: BedLog) { scrub_to(log, last_position(log)) }

pub fn play_or_pause(log: BedLog) {
  if play.running { stop() } else { play(log) }
}

pub fn stop() { play.stop() }

// Plays on from the frame that shows, or from the start if that's the last one.
action play(log: BedLog) {
  skip if running

  if @position == last_position(log) { @position = 0 }
  for frame in log.film[@position..] {
    await sleep(if frame.forcing is none { 280ms } else { 2200ms })
    @position += 1
  }
}
