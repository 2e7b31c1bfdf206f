// Knocking on a log. The bark has sixteen spots, eight along the top and eight along the bottom,
// and each is over a square of 64 bits.
import ./grid { Cell, cell_at, cell_count, column_of, columns, row_of }
import ./wood { Bit, Wood }

pub const spot_size = 8
pub const spots_in_a_row = columns / spot_size
pub const spot_count = 2 * spots_in_a_row

// A knock measures food in dots, and this is how many bits of it make one.
pub const food_per_dot = 5

pub type Spot = Int where 0 <= it < spot_count

pub table Voice | meaning: Str {
  ring          | "untouched wood"
  thud          | "living shiitake"
  hollow        | "spent shiitake"
  rattle        | "wild fungus"
}

pub data Knock { voice: Voice, dots: Size }

pub table voice_of(bit: Bit) -> Voice {
  :sound                   => :ring
  :held(:shiitake, :spent) => :hollow
  :held(:shiitake, _)      => :thud
  else                     => :rattle
}

// The cell at the top left of a spot's square.
pub fn corner_of(spot: Spot) -> Cell {
  cell_at(spot % spots_in_a_row * spot_size, spot / spots_in_a_row * spot_size)
}

fn spot_over(cell: Cell) -> Spot {
  row_of(cell) / spot_size * spots_in_a_row + column_of(cell) / spot_size
}

// The claims have their own idea of what's beneath a spot, which shares no code with `knock_on`.
spec fn is_beneath(cell: Int, spot: Int) -> Bool {
  (cell < 512) == (spot < 8) and 8 * (spot % 8) <= cell % 64 < 8 * (spot % 8) + 8
}

// Looks at the cells before `end`.
spec fn bits_beneath(wood: Wood, spot: Spot, end: Int) -> [Bit] {
  range_list(0, end).filter(cell => is_beneath(cell, spot)).map(cell => wood.bits[cell])
}

// Untouched wood may yet be won, spent wood has at least fed the shiitake, and a wild fungus's
// never will.
spec fn badness(voice: Voice) -> Int {
  match voice {
    :thud => 0
    :ring => 1
    :hollow => 2
    :rattle => 3
  }
}

// No kind of wood is commoner than this one, and none that's worse news is as common.
spec fn prevails(voice: Voice, bits: [Bit]) -> Bool {
  heard = bits.count(bit => voice_of(bit) == voice)
  every other: Voice {
    rival = bits.count(bit => voice_of(bit) == other)
    rival < heard or (rival == heard and badness(other) <= badness(voice))
  }
}

// The voice is that of the commonest kind of wood beneath the spot, and the dots are the
// shiitake's food there, to the nearest five bits.
pub spec fn is_honest(knock: Knock, wood: Wood, spot: Spot) -> Bool {
  bits = bits_beneath(wood, spot, cell_count)
  food = bits.count(bit => bit == :held(:shiitake, :stocked))
  (knock.dots * 5 - food).abs() <= 2 and prevails(knock.voice, bits)
}

// The rule leaves a knock no choice, so a mark that's true says just what a new knock would.
pub proof fn only_one_knock_is_honest(a: Knock, b: Knock, wood: Wood, spot: Spot) {
  require is_honest(a, wood, spot), is_honest(b, wood, spot)
  claim a == b
}

pub fn knock_on(wood: Wood, spot: Spot) -> Knock {
  claim is_honest(result, wood, spot)

  bits = sample(wood, spot)
  food = bits.count(bit => bit.is_shiitake_food())
  Knock { voice: commonest_voice(bits), dots: (food + food_per_dot / 2) / food_per_dot }
}

fn sample(wood: Wood, spot: Spot) -> List<Bit> {
  claim result == bits_beneath(wood, spot, cell_count)

  var bits = List<Bit>()
  for cell in 0..cell_count {
    invariant bits == bits_beneath(wood, spot, cell)

    if spot_over(cell) == spot { bits.push(wood.bits[cell]) }
  }

  bits
}

// A tie goes to the worse news, so that a knock doesn't flatter a log.
fn commonest_voice(bits: [Bit]) -> Voice {
  claim prevails(result, bits)

  var commonest = Voice.rattle
  for voice in [Voice.hollow, :ring, :thud] {
    if count_of(bits, voice) > count_of(bits, commonest) { commonest = voice }
  }

  commonest
}

fn count_of(bits: [Bit], voice: Voice) -> Size { bits.count(bit => voice_of(bit) == voice) }

// Good news is never false: only shiitake that has life left in it thuds.
claim every bit: Bit {
  (voice_of(bit) == :thud) == (bit is :held(:shiitake, :threaded | :stocked))
}

claim every bit: Bit { (voice_of(bit) == :ring) == (bit == :sound) }

claim every bit: Bit {
  (voice_of(bit) == :hollow) == (bit == :held(:shiitake, :spent))
}
