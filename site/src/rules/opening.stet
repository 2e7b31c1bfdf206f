// Which game a saved text opens as, and what's lost of it on the way.
import json { Json }
import ./record { Game, Record }
import ./versions { Rules, newest_rules }

pub type Loss = unreadable | other_version | left_out(moves: Int)

pub data Opening { game: Game, loss: Loss? }

pub fn read_record(text: Str) -> Record? {
  record = try json.try_decode<Record>(text)
  if Rules.of(record.rules) is none { return none }

  // If a save lacks its moves or its number, a stray field may be that one under a damaged name.
  is_lacking = record.moves.is_empty() or number_of(text) is none
  if is_lacking and has_stray_field(text) { return none }

  // Only a strict reading can tell `"moves":null` from a game that hasn't begun.
  if record.moves.is_empty() and not reads_strictly(text) { return none }
  record
}

// These come from writing a save, so they can't fall behind Record.
const field_names: List<Text> = names_in(json.encode(Record { seed: 0 }))

fn names_in(text: Str) -> List<Text> {
  json.parse(text).root().entries().map(field => Text(field.name))
}

fn has_stray_field(text: Str) -> Bool {
  names_in(text).any(name => not field_names.has(name)) catch _ { true }
}

fn reads_strictly(text: Str) -> Bool {
  _ = json.decode_strict<Record>(text) catch _ { return false }
  true
}

// Another version's save may have moves that this one has never heard of, so only its number is
// read. That's a float, since another version may use one that no Int can hold, such as 1.5.
data Numbered is Json { rules: F64 }

fn number_of(text: Str) -> F64? { json.try_decode<Numbered>(text)?.rules }

fn why_unread(text: Str) -> Loss {
  number = number_of(text) else return :unreadable
  is_ours = number == number.floor() and 1.0 <= number <= F64(newest_rules)
  if is_ours { :unreadable } else { :other_version }
}

// `spare_seed` is for a new game, if there's none to carry on.
pub fn open(saved: Str?, spare_seed: u32) -> Opening {
  claim result.game.record.rules == result.game.yard.rules

  // A game only opens without a word if it's all of the one that was saved.
  claim if saved is some(text) and result.loss is none {
    json.try_decode<Record>(text) == result.game.record
  }

  claim if saved is some(text) and read_record(text) is some(record) {
    missing = record.moves.size - result.game.record.moves.size
    result.game.record.seed == record.seed
      and result.game.record.rules == record.rules
      and if result.loss is some(loss) {
        loss is :left_out(count) and count == missing > 0
      } else {
        missing == 0
      }
  } else {
    result.game.record.moves.is_empty()
      and result.game.record.rules == newest_rules
      and if saved is none {
        result.loss is none
      } else {
        result.loss is some(:unreadable | :other_version)
      }
  }

  text = saved else return afresh(spare_seed, none)
  record = read_record(text) else return afresh(spare_seed, why_unread(text))
  game = record.replay()
  left_out = record.moves.size - game.record.moves.size
  Opening { game, loss: if left_out == 0 { none } else { :left_out(left_out) } }
}

fn afresh(seed: u32, loss: Loss?) -> Opening {
  Opening { game: Record { seed, rules: newest_rules }.replay(), loss }
}
