// Knocking on a log. The bark has sixteen spots, eight along the top and eight along the bottom,
// and each is over a square of 64 bits.
import ./grid { Cell, cell_at, cell_count, column_of, columns, row_of }
import ./wood { Bit, Wood }

pub const spot_size = 8
pub const spots_in_a_row = columns / spot_size
pub const spot_count = 2 * spots_in_a_row

// A knock measures food in dots, and this is how many bits of it make one.
pub const food_per_dot = 5

pub type Spot = Int where 0 <= it < spot_count

pub table Voice | meaning: Str {
  ring          | "untouched wood"
  thud          | "living shiitake"
  hollow        | "spent shiitake"
  rattle        | "wild fungus"
}

pub data Knock { voice: Voice, dots: Size }

pub table voice_of(bit: Bit) -> Voice {
  :sound                   => :ring
  :held(:shiitake, :spent) => :hollow
  :held(:shiitake, _)      => :thud
  else                     => :rattle
}

// The cell at the top left of a spot's square.
pub fn corner_of(spot: Spot) -> Cell {
  cell_at(spot % spots_in_a_row * spot_size, spot / spots_in_a_row * spot_size)
}

fn spot_over(cell: Cell) -> Spot {
  row_of(cell) / spot_size * spots_in_a_row + column_of(cell) / spot_size
}

// The claims have their own idea of what's beneath a spot, which shares no code with `knock_on`.
spec fn is_beneath(cell: Int, spot: Int) -> Bool {
  (cell < 512) == (spot < 8) and 8 * (spot % 8) <= cell % 64 < 8 * (spot % 8) + 8
}

// Looks at the cells before `end`.
spec fn bits_beneath(wood: Wood, spot: Spot, end: Int) -> [Bit] {
  range_list(0, end).filter(cell => is_beneath(cell, spot)).map(cell => wood.bits[cell])
}

// The voice is that of the commonest kind of wood beneath the spot, and the dots are the
// shiitake's food there, to the nearest dot.
pub spec fn is_honest(knock: Knock, wood: Wood, spot: Spot) -> Bool {
  bits = bits_beneath(wood, spot, cell_count)
  food = bits.count(bit => bit == :held(:shiitake, :stocked))
  heard = bits.count(bit => voice_of(bit) == knock.voice)
  (knock.dots * food_per_dot - food).abs() <= 2
    and every other: Voice { bits.count(bit => voice_of(bit) == other) <= heard }
}

pub fn knock_on(wood: Wood, spot: Spot) -> Knock {
  claim is_honest(result, wood, spot)

  bits = sample(wood, spot)
  food = bits.count(bit => bit.is_shiitake_food())
  Knock { voice: commonest_voice(bits), dots: (food + food_per_dot / 2) / food_per_dot }
}

fn sample(wood: Wood, spot: Spot) -> List<Bit> {
  claim result == bits_beneath(wood, spot, cell_count)

  var bits = List<Bit>()
  for cell in 0..cell_count {
    invariant bits == bits_beneath(wood, spot, cell)

    if spot_over(cell) == spot { bits.push(wood.bits[cell]) }
  }

  bits
}

// A tie goes to the worse news, so that a knock doesn't flatter a log.
fn commonest_voice(bits: [Bit]) -> Voice {
  claim every other: Voice { count_of(bits, other) <= count_of(bits, result) }

  var commonest = Voice.rattle
  for voice in [Voice.hollow, :ring, :thud] {
    if count_of(bits, voice) > count_of(bits, commonest) { commonest = voice }
  }

  commonest
}

fn count_of(bits: [Bit], voice: Voice) -> Size { bits.count(bit => voice_of(bit) == voice) }

// Good news is never false: only shiitake that has life left in it thuds.
claim every bit: Bit {
  (voice_of(bit) == :thud) == (bit.is_shiitake() and not bit.is_spent_shiitake())
}

claim every bit: Bit { (voice_of(bit) == :ring) == (bit.owner() is none) }
claim every bit: Bit { (voice_of(bit) == :hollow) == bit.is_spent_shiitake() }
