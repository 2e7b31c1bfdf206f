import ./yard { Move, Yard }

test "a save opens with just the moves that the rules allow, and the rest are counted" (
  seed: u32,
  rules: Rules,
  moves: List<Move>,
) {
  var yard = Yard(seed, rules), allowed = List<Move>(), refused = 0
  for move in moves {
    yard.play(move) catch _ {
      refused += 1
      continue
    }

    allowed.push(move)
  }

  opening = open(json.encode(Record { seed, rules, moves }), 0)
  expect opening.game == Game { yard, record: Record { seed, rules, moves: allowed } }
  expect opening.loss == if refused == 0 { none } else { some(Loss.left_out(refused)) }

  // What's kept is saved with the next move, and then has nothing left to lose.
  expect open(json.encode(opening.game.record), 0) == Opening { ..opening, loss: none }
}

test "a save that's cut short anywhere can't be read" {
  text = `{"seed":9,"moves":["wait",{"force":[0,"soak"]}]}`
  expect open(text, 0).loss is none
  for size in 0..text.size { expect open(text.first_bytes(size), 0).loss == :unreadable }
}

test "a save whose list of moves is damaged isn't taken for a game that has none" {
  expect open(each(`{"seed":9,"movez":["wait"]}`, `{"seed":9,"moves":null}`), 0).loss == :unreadable
  for text in [`{"seed":9}`, `{"seed":9,"moves":[]}`, `{"seed":9,"moves":["wait"]}`] {
    expect open(text, 0).loss is none and open(text, 0).game.record.seed == 9
  }
}

// Only a change in or just after a number can leave another sound game.
test "whichever other character of a save is changed, lost or added, it's the same game or none" {
  saved = Record { seed: 9, rules: each(1, 2, 3), moves: each(List<Move>(), [:wait]) }
  text = json.encode(saved)
  slips = [""] + List.filled_by(95, n => "{Char(u8(32 + n))}")
  for at in 0..text.size {
    if text[at].is_digit() or (at > 0 and text[at - 1].is_digit()) { continue }
    for slip in slips {
      for rest in [at + 1, at] {
        damaged = text[..at] + slip + text[rest..]
        if read_record(damaged) is some(record) { expect (damaged, record) == (damaged, saved) }
      }
    }
  }
}

test "a stray field is only ignored in a save that has both its number and some moves" (
  name: Text,
  rules: Rules?,
  has_moves: Bool,
) {
  if name is "seed" | "rules" | "moves" { return }
  moves: List<Move> = if has_moves { [:wait] } else { [] }
  sound = json.object().int("seed", 9).put("moves", moves)
  numbered = if rules is some(number) { sound.int("rules", number) } else { sound }
  opening = open(numbered.int(name, 3).finish(), 5)
  if rules is some(number) and has_moves {
    expect opening
      == Opening { game: Record { seed: 9, rules: number, moves }.replay(), loss: none }
  } else {
    expect opening == Opening { ..open(none, 5), loss: :unreadable }
  }
}

test "a save that's spelled oddly, but has no damaged name, still opens" {
  (text, rules) = each(
    (`{ "moves": [{"weigh": 0.0}], "seed": 9.0 }`, 1),
    (`{"s\u0065ed":9,"moves":[{"weigh":0}]}`, 1),
    (`{"seed":9,"rules":1,"moves":[{"weigh":0}],"note":1}`, 1),
    (`{"seed":9,"rul\u0065s":3.0,"moves":[{"weigh":0}],"note":1,"note":[{}]}`, 3),
  )

  expect read_record(text) == Record { seed: 9, rules, moves: [:weigh(0)] }
}

test "a whole number that's written as a fraction is only taken in a save that has moves" {
  head = each(`{"seed":9.0`, `{"seed":9.0,"rules":3`, `{"seed":9,"rules":2.0`)
  expect open(head + `,"moves":["wait"]}`, 0).loss is none
  for tail in [`,"moves":[]}`, `}`] { expect open(head + tail, 0).loss == :unreadable }
}

test "a save with no number has the first rules" {
  expect open(`{"seed":9,"moves":["wait"]}`, 0) == open(`{"seed":9,"rules":1,"moves":["wait"]}`, 0)
}

test "a new game has rules 3, and a saved one keeps its own" {
  expect open(none, 0).game.yard.rules == 3
  rules = each(1, 2, 3)
  opening = open(json.encode(Record { seed: 9, rules }), 0)
  expect opening.loss is none and opening.game.yard.rules == opening.game.record.rules == rules
}

test "a save with any other number isn't played, whatever else it holds" {
  number = each("0", "4", "99", "-1", "1.5", "99999999999999999999")
  rest = each(`"seed":9,"moves":["wait"]`, `"seed":9,"moves":["prune"]`, `"turns":3`)
  expect open("\{{rest},\"rules\":{number}}", 5)
    == Opening { ..open(none, 5), loss: :other_version }
}

test "a save that's damaged isn't blamed on another version" {
  text = each(
    `{"seed":9,"rules":1,"moves":["prune"]}`,
    `{"seed":9,"rules":2,"moves":["prune"]}`,
    `{"seed":9,"rules":3,"moves":["prune"]}`,
    `{"seed":9,"rules":"two","moves":["wait"]}`,
    `{"seed":9,"rules":null,"moves":["wait"]}`,
    `{}`,
  )
  expect open(text, 0).loss == :unreadable
}
