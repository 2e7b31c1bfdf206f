// The gesture that's playing, if there is one.
import browser
import ../art/gesture { Gesture, Motion, length_in_seconds }

pub var current: Motion? = none

// A log has been startled, and it's too soon to see whether it will fruit.
pub live is_suspenseful = match @current {
  some(Motion { gesture: :thump, seconds }) => seconds < 1.4
  some(Motion { gesture: :soak, seconds }) => seconds < 2.2
  else => false
}

pub live is_picking = @current?.gesture is some(:pick(_))

const less_motion = "(prefers-reduced-motion: reduce)"

// The player can change this at any moment.
pub fn is_welcome() -> Bool { not Window.matches_media(less_motion) }

pub fn until_welcome() {
  while not is_welcome() { _ = await window.match_media(less_motion).next_change() }
}

pub action perform(gesture: Gesture) {
  restart if running

  on_exit(() => @current = none)
  if not is_welcome() { return }
  @current = Motion { gesture, seconds: 0.0 }
  start = await Window.next_frame()
  loop {
    seconds = (await Window.next_frame() - start) / 1000.0
    if seconds >= length_in_seconds(gesture) { return }
    @current = Motion { gesture, seconds }
  }
}

pub fn stop() { perform.stop() }
