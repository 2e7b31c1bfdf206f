// Which log the player is working on, and what they do to it.
import ../rules/bed_log { BedLog }
import ../rules/climate { Stacking }
import ../rules/yard { Move, Place }
import ../words
import ./game

pub var place: Place = 0

// A sentence or two about what has just happened.
pub var notice = ""

pub live log: BedLog? = game.current.places[@place]

pub fn choose(chosen: Place) {
  @place = chosen
  @notice = ""
}

// Makes a move, or else says why it can't be made and returns false.
fn attempt(move: Move) -> Bool {
  refusal = game.play(move)
  @notice = if refusal is some(reason) { words.refusal(reason) } else { "" }
  refusal is none
}

pub fn wait(months: Int) {
  for _ in 0..min(months, game.current.months_left()) { _ = attempt(:wait) }
}

pub fn restack(stacking: Stacking) { _ = attempt(:restack(stacking)) }
