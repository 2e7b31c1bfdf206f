# Reviews

Both bugs below have since been mended, and so have the first month's advice, a log's age on a phone
and the hidden Replay button. The other points stand.

## 2027-01-09, a second look, at 428ecb1

The bug in the review below is still there.

### One more bug

**After the browser resets its graphics, the picture goes blank, and then the log is invisible.** A
browser may do that when its graphics driver restarts or a phone runs short of memory. I forced it.
Nothing is lost, and a reload mends it.

- **Input.** Open `{"seed":9,"rules":3,"moves":[]}` in a Chromium whose canvases use the GPU. With
  no GPU, that's `--enable-gpu --use-gl=angle --use-angle=swiftshader --enable-unsafe-swiftshader
  --ignore-gpu-blocklist --enable-gpu-rasterization`. Send the DevTools command
  `Browser.crashGpuProcess`. Once the canvases have had `contextrestored`, knock at top 2 and thump.
- **Right answer.** The picture comes back, at the next move if not before. The browser has given
  the canvases back, and the game is played by pressing the log.
- **What it did.** After 15 seconds there was only rain on plain green, under "Press the bark to
  knock on it". The knock brought back the forest, but no log, on the bench or in the stack. The
  chalk and then the mushrooms hung in the air. In another run, waiting a month brought the log back.

### For the owner to decide

- **The first month's advice tends to earn a fine on May's order.** With seed 0, knock at top 2,
  bottom 4 and top 6, and weigh. The forecast for a thump is 2,200 g, and the advice asks "Is that
  enough for an order?". Take May's, and it says "thump this log in the order's month". That gives
  1,946 g of the 2,000. Over 400 seeds with three random knocks, 115 had a forecast of 2,000 g or
  more, and May's thump fell short in 84 of them. With five knocks it was 52 of 84. A soak would
  have filled every one. README.md does call the estimate a guess.
- **A phone never shows a log's age,** even to a screen reader. At 390 by 800, split a log at five
  months. Neither the page nor its question says that this is a month too soon to learn its vigor.
- **On a phone, a split log and its Replay button aren't in view together until you scroll.** Scroll
  down to Split, and split a six-month-old log. At 390 by 800 the page says "Press Replay", but that
  button and the vigor are hidden behind the picture. At 390 by 664 the picture is above the screen.
- **On a phone held sideways, a thump plays out unseen.** At 844 by 390, the message is over 900
  pixels above Thump, and both it and the picture are off the screen when you press that.
- **High contrast mode hides the gauge of food,** and turns the five colors in the key to who holds
  a split log's wood all white.

### Tried, with nothing found

The page was tried in Chromium, and the balance by simulated players.

- Sound, rendered by Web Audio and measured, but not listened to. The four voices, the thump, the
  soak, the pick and the split all sound and don't clip. Mute is silent, and lasts through a reload.
- Double presses on the buttons that open a dialog, at 14 sizes of window. "Split it" can come up
  under the finger, but a second tap within 0.35 seconds is ignored. Holding Enter repeats no move.
- Where the keyboard goes after each kind of move, the buttons' names in the accessibility tree, and
  the tooltips on old chalk as the log or the mark changes.
- Storage that's blocked, an unreadable save with no room to set it aside, and damaged best scores.
- Coming back by the Back button after another tab has played, and another tab's move while a
  question is open.
- 400 moves in one sitting, over which the heap grew by about 2 MB. Widths of 320, 541 and 660.
- The hints about drilling patterns hold, for steady logs over 30 seeds. Grandmother's oak fruits at
  once in all of 200. Adding eight plugs to every log lifts the tests' listener from 452 coins to
  479, just under the top rank.
- `stet release` passes, and its site gives the 917 g of the ticket's first case.

Not tried: a real screen reader, a real phone or another browser.

## 2027-01-09, at f7bc682

### One bug

**A save whose word "rules" is damaged is replayed by rules 1, with no notice.** It takes a damaged
or edited save. No ordinary play led here.

- **Input.** Open the page with this under "game", where one letter has changed:
  `{"seed":9,"rulez":3,"moves":[{"force":[0,"thump"]},"wait"]}`
- **Right answer.** A notice that the save couldn't be read, as there is when "seed" or "moves" is
  damaged in the same way, or else the game as it was played, with 18 coins. README.md says that a
  game is never replayed by other rules, and that the player is told whenever the game that opens
  isn't all of the one that was saved. It takes a save with no number as 1, but the page never wrote
  a save with this field, so this isn't damage that can't be noticed.
- **What it did.** It opened with no notice, no purse, no Orders and no More plugs. After Weigh, the
  save had `"rules":1`. Crops change too. With seed 10, a diamond oak drilled in place 2, thumped
  after 18 waits and left for one more, gives 0 g, and 2.05 kg once the word is damaged. A save with
  an order in it does get a notice, but only that "1 move was left out", and its purse is gone too.

### For the owner to decide

README.md names the first three.

- **More plugs can do nothing, and the page reports success.** With seed 9, in the first April, give
  Grandmother's oak top 3, 4, 5, 7, 8 and 9, and bottom 5 and 6. It says "You put in 8 more plugs",
  and the log's one chance is gone. A soak in October gives 3,171 g with or without them. The panel
  warns of this, but not even the split log says that they failed.
- **A wider font pushes Thump and Soak partly off a phone.** At 390 by 800, weigh the oak in a new
  game. With DejaVu Serif for the message, the buttons end at 814 pixels, and otherwise at 795.
- **A changed digit in the seed opens another game with no notice.**
- **Holes are hard to hit on a phone,** at 22 pixels wide, though a slip can be undone before you
  confirm. At 640 by 700, More plugs leaves Cancel and Add plugs below the screen until you scroll.

### Tried, with nothing found

All of it was on the built page, in Chromium.

- 29 whole random games under rules 1 to 3, played by the page's buttons, with reloads and added
  plugs. Knocks, weights, forecasts, crops, the purse, vigors and replay frames all matched a Python
  model. That was written from the code, so it checks the build and the page, but not the design.
- Double clicks and taps on the buttons that close a dialog or a split log, and adding plugs by
  keyboard.
- Two tabs choosing plugs for one log, and 1,939 random presses in two tabs with the gestures on.
- Full storage, which is reported, and caught up with once there's room.
- Some twenty other damaged saves, including two in a row, whose texts are both kept.
- A save of 1,014 moves, and one with 129 split logs. Each opened in under half a second.
- Sorting the woodpile, and going from one replay to another. Long messages at 390 by 800, and
  choosing plugs at eight sizes of window.

Not tried: sound, a screen reader, a real phone, another browser, or the game's balance.
