// A log remembers how it was inside, so that its life can be played back once it's split.
import ./bed_log { Mark }
import ./calendar { Month }
import ./forcing { Forcing }
import ./fruiting { Mushroom }
import ./wood { Wood }

// There's a frame for the end of each month, and one for the moment before each forcing. Its marks
// are the knocks that were made on just this wood.
pub data Frame {
  month: Month,
  wood: Wood,
  marks: List<Mark>,
  forcing: Forcing? = none,
  mushrooms: List<Mushroom> = [],
}
