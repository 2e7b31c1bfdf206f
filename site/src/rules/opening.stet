// Which game a saved text opens as, and what's lost of it on the way.
import json { Json }
import ./record { Game, Record }
import ./versions { Rules, newest_rules }

pub type Loss = unreadable | other_version | left_out(moves: Int)

pub data Opening { game: Game, loss: Loss? }

pub fn read_record(text: Str) -> Record? {
  record = try json.try_decode<Record>(text)
  if Rules.of(record.rules) is none { return none }

  // A game that seems to have no moves may have them under a name that's damaged.
  if record.moves.is_empty() {
    _ = json.decode_strict<Record>(text) catch _ { return none }
  }

  // The same goes for its number, without which it would be replayed by rules 1.
  if number_of(text) is none {
    json.parse(text).deny_unknown_names(["seed", "moves"]) catch _ { return none }
  }

  record
}

// Another version's save may have moves that this one has never heard of, so only its number is
// read.
data Numbered is Json { rules: F64 }

fn number_of(text: Str) -> F64? { json.try_decode<Numbered>(text)?.rules }

fn why_unread(text: Str) -> Loss {
  number = number_of(text) else return :unreadable
  for rules in 1..=newest_rules {
    if number == F64(rules) { return :unreadable }
  }

  :other_version
}

// `spare_seed` is for a new game, if there's none to carry on.
pub fn open(saved: Str?, spare_seed: u32) -> Opening {
  claim result.game.record.rules == result.game.yard.rules

  // A game only opens without a word if it's all of the one that was saved.
  claim if saved is some(text) and result.loss is none {
    json.try_decode<Record>(text) == result.game.record
  }

  claim if saved is some(text) and read_record(text) is some(record) {
    missing = record.moves.size - result.game.record.moves.size
    result.game.record.seed == record.seed
      and result.game.record.rules == record.rules
      and if result.loss is some(loss) {
        loss is :left_out(count) and count == missing > 0
      } else {
        missing == 0
      }
  } else {
    result.game.record.moves.is_empty()
      and result.game.record.rules == newest_rules
      and if saved is none {
        result.loss is none
      } else {
        result.loss is some(:unreadable | :other_version)
      }
  }

  text = saved else return afresh(spare_seed, none)
  record = read_record(text) else return afresh(spare_seed, why_unread(text))
  game = record.replay()
  left_out = record.moves.size - game.record.moves.size
  Opening { game, loss: if left_out == 0 { none } else { :left_out(left_out) } }
}

fn afresh(seed: u32, loss: Loss?) -> Opening {
  Opening { game: Record { seed, rules: newest_rules }.replay(), loss }
}
