import test_tabs { css, in_row }
import ../helpers/presses { open_game, text_of }
import ../rules/record { Record }
import ../rules/yard { Move }

with test_tabs

test "the woodpile lists each split log, and opens the one that's asked for" {
  tab = open_game(Record {
    seed: 1,
    moves: [
      Move.force(0, :thump),
      :split(0),
      :wait,
      :drill(2, :birch, [4, 20]),
      :force(2, :soak),
      :split(2),
    ],
  })

  cells = tab.texts(css(".woodpile tbody td"))
  expect cells[..2] == ["Grandmother’s oak", "August, before you came"]
  expect cells[3..5] == ["1", text_of(tab, "#harvest")]
  expect cells[6..11] == ["Birch", "May, year 1", "1%", "0", "0 g"]

  tab.click(in_row("Birch", "Look inside"))
  expect text_of(tab, "aside h2") == "Birch, split"
  tab.click(in_row("Grandmother’s oak", "Look inside"))
  expect text_of(tab, "#shares b").starts_with("{cells[2]}|")
}
