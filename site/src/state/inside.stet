// The split log that the player is looking into, if there is one.
import ../rules/bed_log { BedLog }
import ./game

pub var index: Int? = none

pub live log: BedLog? = if @index is some(index) {
  game.current.split_logs.get(index)
} else {
  none
}

pub fn open(chosen: Int) { @index = chosen }

pub fn close() { @index = none }
