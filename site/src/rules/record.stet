// A game is saved as its seed and its moves, so even a save that was edited by hand can only hold
// a yard that the rules allow.
import json { Json }
import ./versions { newest_rules }
import ./yard { Move, Yard }

// Saves from before the rules were numbered are 1, so that default stays when the number goes up.
pub data Record { seed: u32, rules: Int = 1, moves: List<Move> = [] }

pub Record is Json

// A yard, and the record of just the moves that made it.
pub data Game { yard: Yard, record: Record }

// Any move that the rules refuse is left out.
pub fn Record.replay(self) -> Game {
  // A game is never replayed by rules other than those that it was played by.
  proved require 1 <= @rules <= newest_rules
  claim result.record.rules == @rules and result.yard.rules == @rules
  claim result.record.seed == @seed and result.record.moves.size <= @moves.size
  claim if result.record.moves.size == @moves.size { result.record == self }

  var yard = Yard(@seed, @rules), made = List<Move>()
  for move in @moves {
    yard.play(move) catch _ { continue }
    made.push(move)
  }

  Game { yard, record: Record { ..self, moves: made } }
}

test "a game that's saved and replayed is the same game" {
  moves = [
    Move.drill(1, :birch, [0, 9]),
    :restack(:low),
    :wait,
    :knock(0, 5),
    :force(0, :soak),
    :weigh(1),
  ]
  rules = each(1, 2, 3)
  var played = Yard(9, rules)
  for move in moves { played.play(move) }
  text = json.encode(Record { seed: 9, rules, moves: [Move.split(3)] + moves })
  expect json.decode<Record>(text).replay().yard == played
}
