// Saved games that several tests start from, whether they test the rules or the page.
import ../rules/drilling { Holes, Pattern }
import ../rules/knock { Voice }
import ../rules/record { Record }
import ../rules/versions { Rules }
import ../rules/yard { Move, Yard }

// Most of the figures in the tests come from this seed.
pub fn game_under(rules: Rules, moves: [Move] = []) -> Record { Record { seed: 9, rules, moves } }

// These fill the stack, beside Grandmother's oak.
pub const three_oaks: List<Move> =
  [1, 2, 3].map(place => Move.drill(place, :oak, Pattern.diamond.holes()))

// A slow oak in the second place, which was drilled in the first April.
pub fn slow_oak_after(months: Int, more: [Move] = [], rules: Rules = 3) -> Record {
  Record { seed: 10, rules, moves: [three_oaks[0]] + List.filled(months, Move.wait) + more }
}

// Top 4, 8 and 12, and bottom 5, 9 and 13, which a diamond leaves empty.
pub const six_holes: Holes = [3, 7, 11, 20, 24, 28]

// A beech that was soaked once, and now has all four kinds of wood in it.
pub const motley = Record {
  seed: 1,
  moves: [Move.split(0), :drill(0, :beech, [2, 3, 4, 18, 19])]
    + List.filled(11, Move.wait)
    + [Move.force(0, :soak), :wait, :wait],
}

// A spot on that log for each voice.
pub const motley_spots: List<(Text, Voice)> = [
  ("top 2", :hollow), ("top 4", :thud), ("bottom 5", :ring), ("bottom 8", :rattle),
]

// A replay leaves out any move that's refused, but this fails the test.
pub fn yard_of(saved: Record) -> Yard {
  var yard = Yard(saved.seed, saved.rules)
  for move in saved.moves { yard.play(move) }
  yard
}
