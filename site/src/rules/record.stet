// A game is saved as its seed and its moves, so even a save that was edited by hand can only hold
// a yard that the rules allow.
import json { Json }
import ./drilling { Pattern }
import ./yard { Move, Yard, newest_rules }

// Saves from before the rules were numbered are 1, so that default stays when the number goes up.
pub data Record { seed: u32, rules: Int = 1, moves: List<Move> = [] }

pub Record is Json

// A yard, and the record of just the moves that made it.
pub data Game { yard: Yard, record: Record }

// Any move that the rules refuse is left out.
pub fn Record.replay(self) -> Game {
  // A game is never replayed by rules other than those that it was played by.
  proved require 1 <= @rules <= newest_rules
  claim result.record.rules == @rules and result.yard.rules == @rules
  claim result.record.seed == @seed and result.record.moves.size <= @moves.size
  claim if result.record.moves.size == @moves.size { result.record == self }

  var yard = Yard(@seed, @rules), made = List<Move>()
  for move in @moves {
    yard.play(move) catch _ { continue }
    made.push(move)
  }

  Game { yard, record: Record { ..self, moves: made } }
}

test "a game that's saved and replayed is the same game" {
  moves = [
    Move.drill(1, :birch, [0, 9]),
    :restack(:low),
    :wait,
    :knock(0, 5),
    :force(0, :soak),
    :weigh(1),
  ]
  rules = each(1, 2, 3)
  var played = Yard(9, rules)
  for move in moves { played.play(move) }
  text = json.encode(Record { seed: 9, rules, moves: [Move.split(3)] + moves })
  expect json.decode<Record>(text).replay().yard == played
}

// If a change breaks this, it also changes saved games, so it needs new rules.
test "a saved game still comes out as it did when it was played" {
  planting = [Move.drill(1, :birch, [2, 9, 22, 28]), :restack(:low)] + List.filled(6, Move.wait)
  saved = Record { seed: 9, moves: planting + [Move.force(0, :soak), :force(1, :thump), :wait] }
  expect saved.replay().yard.all_logs().map(log => log.grams_picked) == [3153, 525]
}

// This takes in every timber and stacking, with a thump or a soak of one log each month.
test "a whole saved game comes out as it did, however its logs were stacked" {
  (stacking, harvests) = each(
    (Move.restack(:crib), [2703, 1803, 1703, 628]),
    (Move.restack(:lean_to), [3241, 3263, 1648, 951]),
    (Move.restack(:low), [3234, 2674, 1978, 705]),
  )

  holes = Pattern.diamond.holes()
  var moves: List<Move> = [
    stacking,
    :drill(1, :oak, holes),
    :drill(2, :beech, holes),
    :drill(3, :birch, holes),
  ]
  for month in 0..32 {
    moves.push(:force((month + month / 12 + 3) % 4, if month % 7 == 0 { :soak } else { :thump }))
    moves.push(:wait)
  }

  expect Record { seed: 9, moves }.replay().yard.all_logs().map(log => log.grams_picked) == harvests
}
