# Reviews

## 2027-01-09, at f7bc682

### One bug

**A save whose word "rules" is damaged is replayed by rules 1, with no notice.** It takes a damaged
or edited save. No ordinary play led here.

- **Input.** Open the page with this under "game", where one letter has changed:
  `{"seed":9,"rulez":3,"moves":[{"force":[0,"thump"]},"wait"]}`
- **Right answer.** A notice that the save couldn't be read, as there is when "seed" or "moves" is
  damaged in the same way, or else the game as it was played, with 18 coins. README.md says that a
  game is never replayed by other rules, and that the player is told whenever the game that opens
  isn't all of the one that was saved. It takes a save with no number as 1, but the page never wrote
  a save with this field, so this isn't damage that can't be noticed.
- **What it did.** It opened with no notice, no purse, no Orders and no More plugs. After Weigh, the
  save had `"rules":1`. Crops change too. With seed 10, a diamond oak drilled in place 2, thumped
  after 18 waits and left for one more, gives 0 g, and 2.05 kg once the word is damaged. A save with
  an order in it does get a notice, but only that "1 move was left out", and its purse is gone too.

### For the owner to decide

README.md names the first three.

- **More plugs can do nothing, and the page reports success.** With seed 9, in the first April, give
  Grandmother's oak top 3, 4, 5, 7, 8 and 9, and bottom 5 and 6. It says "You put in 8 more plugs",
  and the log's one chance is gone. A soak in October gives 3,171 g with or without them. The panel
  warns of this, but not even the split log says that they failed.
- **A wider font pushes Thump and Soak partly off a phone.** At 390 by 800, weigh the oak in a new
  game. With DejaVu Serif for the message, the buttons end at 814 pixels, and otherwise at 795.
- **A changed digit in the seed opens another game with no notice.**
- **Holes are hard to hit on a phone,** at 22 pixels wide, though a slip can be undone before you
  confirm. At 640 by 700, More plugs leaves Cancel and Add plugs below the screen until you scroll.

### Tried, with nothing found

All of it was on the built page, in Chromium.

- 29 whole random games under rules 1 to 3, played by the page's buttons, with reloads and added
  plugs. Knocks, weights, forecasts, crops, the purse, vigors and replay frames all matched a Python
  model. That was written from the code, so it checks the build and the page, but not the design.
- Double clicks and taps on the buttons that close a dialog or a split log, and adding plugs by
  keyboard.
- Two tabs choosing plugs for one log, and 1,939 random presses in two tabs with the gestures on.
- Full storage, which is reported, and caught up with once there's room.
- Some twenty other damaged saves, including two in a row, whose texts are both kept.
- A save of 1,014 moves, and one with 129 split logs. Each opened in under half a second.
- Sorting the woodpile, and going from one replay to another. Long messages at 390 by 800, and
  choosing plugs at eight sizes of window.

Not tried: sound, a screen reader, a real phone, another browser, or the game's balance.
