// A log remembers how it was inside, so that its life can be played back once it's split.
import ./bed_log { Mark }
import ./calendar { Month }
import ./drilling { Hole }
import ./forcing { Forcing }
import ./fruiting { Mushroom, could_grow_on }
import ./knock { is_honest }
import ./wood { Wood }

// There's a frame for the end of each month, and one for the moment before each forcing.
pub type Frame {
  pub readonly month: Month,
  pub readonly wood: Wood,
  pub readonly plugs: List<Hole>,
  pub readonly marks: List<Mark>,
  pub readonly forcing: Forcing? = none,
  pub readonly mushrooms: List<Mushroom> = [],
}
  // No frame can lay a knock over wood that it isn't true of, or a mushroom where none could grow.
  claim were_made_on(@marks, @wood, @month)
  claim could_grow_on(@mushrooms, @wood)
  claim @mushrooms.is_empty() or @forcing is not none

spec fn were_made_on(marks: [Mark], wood: Wood, month: Month) -> Bool {
  every mark in marks {
    mark.month == month and is_honest(mark.knock, wood, mark.spot)
  }
}

pub fn Frame.new(
  month: Month,
  take wood: Wood,
  take plugs: List<Hole>,
  take marks: List<Mark>,
) -> Frame {
  proved require were_made_on(marks, wood, month)

  Frame { month, wood, plugs, marks }
}

// The same moment, with what came of forcing the log then.
pub fn Frame.forced(take self, forcing: Forcing, take mushrooms: List<Mushroom>) -> Frame {
  proved require could_grow_on(mushrooms, @wood)

  Frame { ..self, forcing, mushrooms }
}
