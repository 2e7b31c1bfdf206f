// The inside of a log. Only this file can change a bit of wood, so its claims hold for the whole
// game.
import ./grid { Cell, cell_count, touch }

pub table Fungus | label: Str {
  shiitake       | "Shiitake"
  turkey_tail    | "Turkey tail"
  split_gill     | "Split gill"
  green_mold     | "Green mold"
}

// A fungus threads a bit, then digests it into a stock of food, and at last spends that food.
pub type Stage = threaded | stocked | spent

// A bit has room for just one owner.
pub type Bit = sound | held(Fungus, Stage)

pub fn Bit.owner(self) -> Fungus? {
  match self {
    :sound => none
    :held(fungus, _) => fungus
  }
}

pub fn Bit.is_shiitake(self) -> Bool { self is :held(:shiitake, _) }

pub fn Bit.is_shiitake_food(self) -> Bool { self is :held(:shiitake, :stocked) }

pub fn Bit.is_spent_shiitake(self) -> Bool { self is :held(:shiitake, :spent) }

pub fn Bit.is_digested(self) -> Bool { self is :held(_, :stocked | :spent) }

// A bit never changes hands, digested wood never grows back, and spent food never returns.
pub spec fn may_become(before: Bit, after: Bit) -> Bool {
  match before {
    :sound => true
    :held(fungus, :threaded) => after is :held(holder, _) and holder == fungus
    :held(fungus, :stocked) => after == before or after == :held(fungus, :spent)
    :held(_, :spent) => after == before
  }
}

pub spec fn only_ages(before: Wood, after: Wood) -> Bool {
  every cell in 0..cell_count { may_become(before.bits[cell], after.bits[cell]) }
}

pub type Wood { pub readonly bits: List<Bit> }
  claim @bits.size == cell_count
  claim every method { only_ages(old self, self) }

pub fn Wood.new() -> Wood {
  claim every bit in result.bits { bit == :sound }

  Wood { bits: List.filled(cell_count, Bit.sound) }
}

// How many bits' worth of food the shiitake has used up, on mushrooms or on anything else.
pub fn Wood.food_spent(self) -> Size {
  claim result == @bits.count(bit => bit == :held(:shiitake, :spent))

  @bits.count(bit => bit.is_spent_shiitake())
}

// A fungus only spreads from wood that it holds, except that a wild one can land on a cut end.
pub spec fn can_reach(fungus: Fungus, cell: Cell, wood: Wood) -> Bool {
  (fungus != :shiitake and cell % 64 is 0 | 63) or any other: Cell {
    touch(cell, other) and wood.bits[other] is :held(holder, _) and holder == fungus
  }
}

// Gives a bit to a fungus, unless another got there first.
pub fn Wood.settle(edit self, cell: Cell, fungus: Fungus) {
  // Only the shiitake can be planted, so no code can bring in a wild fungus but by a cut end.
  proved require fungus == :shiitake or can_reach(fungus, cell, self)
  claim @food_spent() == old @food_spent()

  if @bits[cell] == :sound { @bits[cell] = :held(fungus, :threaded) }
}

// Turns a threaded bit into food. This is the only way that food is made.
pub fn Wood.digest(edit self, cell: Cell) {
  claim @food_spent() == old @food_spent()
  claim if (old @bits[cell]).is_digested() { identical(self, old self) }

  if @bits[cell] is :held(fungus, :threaded) { @bits[cell] = :held(fungus, :stocked) }
}

// Uses up the food in a bit, if it has any.
pub fn Wood.spend(edit self, cell: Cell) {
  claim @food_spent()
    == old @food_spent() + (if (old @bits[cell]).is_shiitake_food() { 1 } else { 0 })

  if @bits[cell] is :held(fungus, :stocked) { @bits[cell] = :held(fungus, :spent) }
}
