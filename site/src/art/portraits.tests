import json
import test_tabs
import ../helpers/pixels { brightness_at }
import ../helpers/presses { open_still }
import ../rules/drilling { Holes }
import ../rules/record { Record }
import ../rules/yard { Move }

with test_tabs

fn with_an_oak(holes: Holes) -> Record {
  Record { seed: 1, moves: [Move.split(0), :drill(0, :oak, holes)] }
}

test "a log that another tab drilled in its place shows its own plugs" {
  tab = open_still(with_an_oak([0]))
  expect brightness_at(tab, 116.0, 395.0) > 160 and brightness_at(tab, 164.0, 395.0) < 150
  tab.store(:local, "game", json.encode(with_an_oak([1])))
  expect brightness_at(tab, 116.0, 395.0) < 150 and brightness_at(tab, 164.0, 395.0) > 160
}
