import ./grid { cell_at }
import ./luck { Luck }
import ./samples { fill, put }

fn sizes(wood: Wood) -> List<Int> { colonies(wood).map(colony => Int(colony.size)) }

expect sizes(Wood()).is_empty()

test "a wall of wild fungus parts two colonies, and one gap in it joins them" {
  var walled = Wood(), breached = Wood()
  fill(edit walled, (10, 11), (0, 16), :turkey_tail, :threaded)
  fill(edit walled, (0, 64), (0, 16), :shiitake, :threaded)
  expect sizes(walled) == [10 * 16, 53 * 16]

  fill(edit breached, (10, 11), (0, 15), :turkey_tail, :threaded)
  fill(edit breached, (0, 64), (0, 16), :shiitake, :spent)
  expect sizes(breached) == [1024 - 15]
}

test "bits that meet at a corner, or lie at opposite ends of the log, aren't joined" {
  var wood = Wood()
  for cell in [cell_at(5, 5), cell_at(6, 6), cell_at(63, 9), cell_at(0, 10)] {
    put(edit wood, cell, :shiitake, :stocked)
  }

  expect sizes(wood) == [1, 1, 1, 1]
}

// The slow way: every bit of shiitake takes the lowest label beside it, until nothing changes.
fn labels_by_model(wood: Wood) -> List<Int> {
  var labels =
    List.filled_by(1024, cell => if wood.bits[cell].is_shiitake() { Int(cell) } else { -1 })
  loop {
    before = copy labels
    for a in 0..1024 {
      for b in [if a % 64 < 63 { a + 1 } else { a }, if a < 960 { a + 64 } else { a }] {
        if labels[a] < 0 or labels[b] < 0 { continue }
        labels[a] = min(labels[a], labels[b])
        labels[b] = labels[a]
      }
    }

    if labels == before { return labels }
  }
}

test "the colonies are exactly those that a slow model finds" (seed: u32) {
  var wood = Wood()
  for cell in 0..1024 {
    if Luck { seed }.about(cell).happens(0.55) { wood.settle(cell, :shiitake) }
  }

  var labels = List.filled(1024, -1)
  for colony in colonies(wood) {
    for cell in colony { labels[cell] = colony[0] }
  }

  expect labels == labels_by_model(wood)
}
