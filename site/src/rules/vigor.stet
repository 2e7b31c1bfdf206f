// How fast a log's shiitake lives, which the player has to work out.
import ./luck { Luck }

pub table Vigor | pace: F64 {
  slow          | 0.5
  steady        | 1.0
  lively        | 2.0
}

// A log that's split any younger than this doesn't give its vigor away.
pub const months_to_tell = 6

// Drillings are counted from 0, and each run of three is shuffled by its own luck.
pub fn vigor_for(drilling: Size, luck: Luck) -> Vigor {
  shuffle = luck.about(drilling / 3).below(6)
  steps = if shuffle < 3 { drilling % 3 } else { 3 - drilling % 3 }
  match (shuffle + steps) % 3 {
    0 => :slow
    1 => :steady
    else => :lively
  }
}

pub proof fn each_run_has_every_vigor(first: Size, second: Size, third: Size, luck: Luck) {
  require first % 3 == 0, second == first + 1, third == first + 2
  claim every vigor: Vigor {
    vigor == vigor_for(first, luck)
      or vigor == vigor_for(second, luck)
      or vigor == vigor_for(third, luck)
  }
}

fn run_of(run: Int, seed: Int) -> List<Vigor> {
  List.filled_by(3, index => vigor_for(run * 3 + index, Luck { seed: u32(seed) }))
}

test "all six orders are about as common, from seed to seed and from run to run" {
  is_by_seed = each(true, false)
  var counts = Map<List<Vigor>, Int>()
  for number in 0..600 {
    counts.get_or_insert(if is_by_seed { run_of(0, number) } else { run_of(number, 9) }, 0) += 1
  }

  expect counts.size == 6 and counts.all((run, count) => Set.of(run).size == 3 and 70 < count < 130)
}
