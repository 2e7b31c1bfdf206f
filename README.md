# Thump the Mushroom Logs

This is a small browser game about growing shiitake, and about judging what you can't see. You have
three years, room for four logs, and one old oak that your grandmother left you. You drill logs and
plug them with shiitake, which races wild fungi through the wood. Knocks and weighings hint at when
a log is ready, and a thump or a soak then startles it into fruiting. You earn most by promising
crops to the village, and your rank goes by your purse. When a log is spent, you can split it and
replay its life.

It works with a mouse, a finger or a keyboard, and saves after every move.

## Start it, and fill your first order

You need Stet, and Node 22.15 or later. Run this from the top of the project, and then open
http://127.0.0.1:8080.

    stet run --watch

A new game begins in April, with Grandmother's oak on the bench.

1. Press **Orders**, then **Take** in July's row, and then **Back to the logs**. The page says
   "You’ve promised the doctor 600 g in July, for 30 coins."
2. Press **Wait three**. It's now July, and the bar at the top says "0 g toward 600".
3. Press **Soak**. In a few seconds mushrooms come up, and the bar counts more than 600 g.
4. Press **Wait a month**, which picks them and sells them. The message begins "The doctor paid 30
   coins for 600 g." The rest is sold at the gate, so your purse holds more than 30 coins.

The crop's exact weight differs from game to game. The oak was ready when you came, but a log that
you drill needs months, so press its bark to knock before you startle it. The **?** button explains
the rest.

## What's proved, and what's only tested

A proof holds for every game, and a test only for the games that it plays. The next section
gives the rules in full.

| Rule | It's proved that | These are only tested |
|-|-|-|
| Wood | No bit changes hands or is digested twice, and a fungus only spreads from its own wood or a cut end. | That fungi grow, how fast, and that waiting plants no stray shiitake. |
| Mushrooms | They come from each ready colony of the log that you force, and from nowhere else. | How the weather and the damp set their weight. |
| Food | Forcing spends it, ready or not, and it pays for every gram. | What's lost from month to month. |
| Knocks | Each is true of the wood, in this month's chalk and in a replay. | The estimate, and a knock's words, sound and look. |
| Moves | Each does only its own job, and a refused one does nothing. | That each control makes the right move. |
| Sales and orders | Each gram is sold once, and each order is paid or fined once. | The figures on the page. |
| Vigor | Each three drillings have one of each, and none is named for a log under six months old. | The shuffle, the pace, and what the page says. |
| Secrets | Forecasts, tabs and advice go only by what you've observed. | A forecast's figures, and that the rest of the page gives nothing away. |
| Advice | In a game with orders, it never names a thump without a soak. | The rest of its wording. |
| More plugs | A log has them once, in empty holes, where they take the untouched wood. | How they grow from there. |
| Older games | Each is replayed by the rules that its save names, and any move but more plugs is alike under rules 2 and 3. | That rules 2 and 3 start alike, and that old games come out as they did. |
| Saves | A game opens with no loss to report only if it has all that was read. | Reading the text, what its moves make, and the notice. |
| The page | The bench and a replay only draw the marks and mushrooms of the log or frame that they're given. | Everything else, including the layout, the weather and the game's balance. |

The proofs say nothing of a move that panics, as one would if a sum of grams overflowed. Those about
drawing rest on Stet's experimental model of a page, and leave out mushrooms that are being picked.

    stet prove            # proves the claims
    stet test --scripts   # runs the tests, of which the page's need Chromium
    stet release          # writes the site to site/dist

## Rules that must always hold

A log is modeled as the slice that the axe opens, 64 bits of wood long and 16 deep. A dot is five
bits that hold food. To force a log is to thump or soak it.

- **Wood.** Each bit belongs to at most one fungus, and is digested only once. Spent food never
  returns. A new log holds just your plugs. A fungus only spreads to a bit that touches one of its
  own, except that a wild one can land on a cut end.
- **Mushrooms.** A connected colony of shiitake is ready when it reaches the bark and has at least
  30 dots of food. Forcing a log brings mushrooms at the bark of each ready colony, and nothing else
  ever does. None is lost or counted twice when it's picked.
- **Food.** A thump spends 60% of each colony's food, rounded up, and a soak spends all of it,
  whether or not the colony is ready. Nothing else in the wood changes. A colony's mushrooms never
  weigh more than the food that it spent allows.
- **Knocks.** A knock gives the commonest kind of wood among the 64 bits beneath it, and the
  shiitake's food there to the nearest dot. A tie goes to the worse news, which from worst to best
  is a rattle (wild fungus), hollow (spent shiitake), a ring (untouched wood) and a thud (living
  shiitake). Its chalk stays until you knock there again or force the log. Each frame of a replay
  has only the knocks that were made on its wood, and mushrooms that could grow there.
- **Moves.** No move but waiting touches a log that it doesn't name, and a refused move changes
  nothing. A knock changes only its own mark and the knocks left, a weighing only this month's
  weight, and adding plugs only the plugs. A split log never changes again.
- **Sales.** Only waiting sells. It picks what's still standing, and sells the month's whole crop in
  one new row of the ledger. No earlier row changes, and the purse is the sum of the rows.
- **Orders.** An order can be taken when it's one to three months off, and is never given back. When
  its month ends, it gets exactly its weight and pays in full, or else gets nothing and costs half
  its pay. The rest goes at the gate, for a coin per full 100 g. Nothing else lowers the purse.
- **Vigor.** A log is slow, steady or lively for life. Your first three drillings have one of each,
  as do the next three, and Grandmother's oak is steady. You're only told a log's vigor if you split
  it at six months or older.
- **Secrets.** Forecasts, tabs and advice tell nothing about a log's inside that you haven't heard,
  weighed or seen.
- **Advice.** In a game with orders, it never names a thump without a soak. While an order is due
  and unmet, it says that a soak gives more. Once you've knocked three spots on the unforced oak,
  weighed it and taken an order in the first month, it says that a forecast is only a guess.
- **More plugs.** Until the game ends, a log that's at least three months old can have one to eight
  more plugs, just once, each in an empty hole of its own. No plug is ever moved or taken out.
- **Older games.** A game keeps the rules that it began with, and always comes out the same. Rules 1
  have only steady logs, and no orders or purse, so their rank goes by the harvest. Rules 2 add
  orders, the purse and vigor. Rules 3, which every new game has, add only more plugs.
- **Saves.** You're told whenever the game that opens isn't all of the one that was saved.

## Other rules

### Tending logs

- Each log takes five knocks a month, and repeating one is free. The estimate of its food is a guess
  from this month's knocks alone.
- A log can be forced once a month, and not in winter. It loses a little food each month anyway.
- Under any rules, a log has a forecast once it's been knocked and weighed this month, unless it's
  frozen, resting or estimated at under 30 dots.
- Vigor halves or doubles the shiitake's chances to spread and to digest, and changes nothing else.
  No fungus moves more than a bit a week, so a lively log may spread at less than twice the pace.
- Wild fungi never fruit, and only stain the cut end. Where two fast fungi could take the same bit
  in the same week, the one on the left is favored.
- Added plugs show at once, but their shiitake enters the wood at the start of the next wait, even
  in winter, so that this month's chalk stays true. It only takes wood that's still untouched. Each
  frame of a replay has the plugs of its own moment.
- Any log can be split. The page asks first, and warns if it's too soon to learn the log's vigor.
  Once the game is over, it doesn't ask.

### The page

- Waiting asks before it misses an order, and "Wait three" stops when one is due.
- An order that's due and unmet comes before any other advice, even at an empty place or over
  standing mushrooms. The advice doesn't work out whether a soak would be enough.
- While a thump or a soak plays out, its crop is kept off the tab and the order.
- While you choose holes for more plugs, Cancel and Add plugs replace the log's other controls.
  Going to another log, looking into a split one, waiting or reloading cancels the choice.
- Opening a split log scrolls to the picture and the slider, or to the picture if both won't fit.
  Taking an order closes it.
- A window up to 540 pixels wide is a phone's. There the picture is cropped and a fifth taller, and
  the weight and the key to the knocks come after Thump and Soak. At 390 by 800, everything from the
  purse down to those two buttons is in view at once.
- The age of the log on the bench is in a corner of the picture, at every width.
- If the browser resets its graphics, the picture comes back with no press.

### Saved games

- A save is a seed, the number of its rules and a list of moves, which are replayed when the page
  opens. One with no number has rules 1, and one that drills a hole twice has one plug there.
- Tabs share one game. If one has missed another's moves, its next press only brings it up to date.
- A save that can't be read, or whose number is another version's, gives a new game and a notice. At
  the next move its text is set aside under "game.unread", and the page has no way back to it.
- A stray field is ignored, unless the save lacks its moves or its number. Then the save can't be
  read, since that field may be the missing one under a damaged name. Nor can a save with no moves
  be read if it has null for them, or a number such as 2.0.
- A move that the rules refuse is left out, and the notice says how many were.
- The notice stays until you dismiss it, or until you move or start a new game in any tab.
  Dismissing it saves nothing, so a reload brings it back until then.
- The best harvest and the best purse are saved apart from the game, and are kept in every case. The
  first game to end sets the best purse, even below 0, and rules 2 and 3 share it.

## Limits

- Stet's pages are experimental, and this one has only been tried in Chromium. Nobody has used it on
  a real phone or with a real screen reader, or listened to its sounds.
- A phone held sideways can't show the picture and the controls together. At 844 by 390, a thump
  plays out off the screen.
- On a phone, a wider font can push Thump and Soak partly off the screen.
- The holes for plugs are only 22 pixels wide on a phone, though a slip can be undone before you
  confirm.
- At 640 by 700, More plugs leaves Cancel and Add plugs below the screen until you scroll.
- In a window just over 900 pixels wide, the tabs cut their text short.
- High contrast mode hides the gauge of food, and the colors in the key to a split log.
- More plugs can do nothing while the page reports success, since telling you would give away what's
  inside. Not even the split log says that they failed.
- Damage that leaves another sound game, such as a changed digit in a save's seed, isn't noticed.
- Listening earns at least a fifth more than going by a log's age, but a well-chosen fixed plan can
  do about as well with no knocks at all.

## Changing the code

It's all in site/src. rules/ is the game and its claims, and rules/promises.stet says what each move
may do. state/ has what the page remembers, starting with what's on the bench in state/bench.stet.
views/ has the markup, and art/ draws on the canvas. The game's messages are in words.stet and
advice.stet, and helpers/ has what the tests share.

Spec functions, the claims' own numbers and the tests' slow models repeat the code on purpose, so
keep each apart from the code that it checks. The tests read the chalk as Liberation Serif draws it,
so one can fail on a machine that has Georgia, or neither. Run slow/graphics_reset.sh by hand after
changing how the picture is painted.

**Raise `newest_rules` in rules/versions.stet** whenever the same seed and moves could come out
differently: other wood, knocks, weights, crops or coins, or a move that's newly allowed or refused.
Nearly any change to a number, a table or the use of luck in rules/ does that. Raise it for a new
kind of move too. Words, pictures and sounds don't count. Never use a number twice, and leave the
default for a save with no number at 1. Games in progress keep their own rules, so add a `Feature`
in that file, and make the change depend on `Yard.offers`.

No proof makes the number go up when it should. The games in rules/record.tests pin rules 1 to 3, so
if one of those tests fails, you've changed saved games. They notice most such changes, but not all.

The page uses Stet's look, icons, tabs, dialogs, tooltips and data table, and a toast for the notice
about a save. The message about a move isn't a toast, since it has to stay beside the log. The page
leaves out shortcuts, since every move is a button, and zoomable, since the log is made to be seen
whole and a press on it is a knock.
