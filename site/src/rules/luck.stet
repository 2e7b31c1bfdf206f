// Chance in the game is a pure function of a seed. A saved game therefore replays exactly, and
// nothing that the player does to inspect a log can change what happens in it next.

pub data Luck { seed: u32 }

// Returns an independent stream of luck for each key.
pub fn Luck.about(self, key: Int) -> Luck {
  var mixed = @seed ^ (u32.wrap(key) *% 0x9e3779b1 +% 0x7f4a7c15)
  mixed = (mixed ^ (mixed >> 16)) *% 0x7feb352d
  mixed = (mixed ^ (mixed >> 15)) *% 0x846ca68b
  Luck { seed: mixed ^ (mixed >> 16) }
}

pub fn Luck.below(self, limit: Int) -> Int {
  require limit > 0
  claim 0 <= result < limit

  Int(@seed) % limit
}

// Returns a number that's at least 0 and less than 1.
pub fn Luck.fraction(self) -> F64 { F64(@seed) / 4294967296.0 }

pub fn Luck.between(self, low: F64, high: F64) -> F64 { low + (high - low) * @fraction() }

pub fn Luck.happens(self, probability: F64) -> Bool { @fraction() < probability }

test "a one-in-four chance comes up about a quarter of the time" (seed: u32) {
  var hits = 0
  for key in 0..2000 {
    if Luck { seed }.about(key).happens(0.25) { hits += 1 }
  }

  expect 400 < hits < 600
}
