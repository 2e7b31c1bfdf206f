// Ways for tests to lay out the inside of a log by hand.
import ./grid { Cell, cell_at }
import ./wood { Fungus, Stage, Wood }

pub fn put(edit wood: Wood, cell: Cell, fungus: Fungus, stage: Stage) {
  if wood.bits[cell] != :sound { return }
  wood.settle(cell, fungus)
  if stage != :threaded { wood.digest(cell) }
  if stage == :spent { wood.spend(cell) }
}

// Each pair is a first index and the one after the last. Bits that are already held stay as they
// are.
pub fn fill(edit wood: Wood, columns: (Int, Int), rows: (Int, Int), fungus: Fungus, stage: Stage) {
  for row in rows.0..rows.1 {
    for column in columns.0..columns.1 { put(edit wood, cell_at(column, row), fungus, stage) }
  }
}
