// The little scenes that play out on the bench. They only show a move that has already been made,
// so one can be cut short at any moment and nothing is lost.
import ../rules/fruiting { Mushroom }
import ../rules/knock { Spot }

pub type Gesture = knock(Spot) | weigh(grams: Int) | thump | soak | pick(List<Mushroom>) | split

pub data Motion { gesture: Gesture, seconds: F64 }

// How long the mallet takes to come down.
pub const swing_seconds = 0.35

pub table length_in_seconds(gesture: Gesture) -> F64 {
  :knock(_) => 0.7
  :weigh(_) => 2.2
  :thump    => 2.2
  :soak     => 3.0
  :split    => 1.2
  :pick(_)  => 1.0
}
