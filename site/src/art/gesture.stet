// The little scenes that play out on the bench. They only show a move that has already been made,
// so one can be cut short at any moment and nothing is lost.
import ../rules/knock { Spot }

pub type Gesture = knock(Spot)

pub data Motion { gesture: Gesture, seconds: F64 }

pub table length_in_seconds(gesture: Gesture) -> F64 { :knock(_) => 0.7 }
