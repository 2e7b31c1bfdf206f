// Why the rules turn a move down.

pub type Refusal =
  // A log gives these.
  | no_knocks_left
  | frozen
  | resting
  | too_young
  | had_more_plugs
  | hole_taken
  // The yard gives these.
  | no_log
  | place_taken
  | not_on_offer
  | older_rules
  // Either can give this.
  | game_over
