# Thump the Mushroom Logs

A small game about growing shiitake. You have three years, room for four logs, and one old oak that
your grandmother left you. The fungus is hidden inside the wood, so you judge by ear and by weight
when to startle it into fruiting.

- **Drill** a log: choose the timber, place its eight plugs, and choose how the logs are stacked.
  Wild fungi race the shiitake from the cut ends.
- **Knock** by pressing the bark, five times a month for each log, and **weigh** it.
- **Thump** or **soak** it when you think that one colony has 30 dots of food. If you're too soon,
  the food is wasted.
- **Add plugs** to a log that's lagging: up to eight more, once, when it's at least three months old.
- **Split** it to see the borders, and replay its life with your knocks laid over the truth.
- **Promise** a crop to the village, up to three months ahead. A filled order pays far more than the
  gate does, and a missed one is fined. Your rank goes by your purse.

It works with a mouse, a finger or a keyboard, and saves after every move.

It's written in Stet, whose pages are experimental. It has only been tried in Chromium, and nobody
has listened to its sounds. Running it needs Node 22.15 or later.

    stet run --watch      # serves it at http://127.0.0.1:8080
    stet prove            # proves the claims
    stet test --scripts   # runs the tests, of which the page's need Chromium
    stet release          # writes the site to site/dist

## Limits

- **A phone held sideways** can't show the picture and the controls together. At 844 by 390, a
  thump plays out off the screen.
- **High contrast mode** hides the gauge of food, and the colors in the key to a split log.
- **The holes for plugs are small on a phone,** at 22 pixels wide. A slip can be undone before you
  confirm.

## The rules that it keeps

A log is modeled as the slice that the axe opens, 64 bits of wood long and 16 deep. A dot is five
bits that hold food. To force a log is to thump or soak it. A game keeps the rules that it began
with: rules 1 are the first, rules 2 add orders, the purse and vigor, and rules 3 add more plugs.

**Each bit belongs to at most one fungus, and is digested only once.** A bit's type has room for one
owner. It's proved that, whatever the player does, a bit never changes hands, digested wood never
grows back, and spent food never returns. A log that you drill holds just your plugs. A wild fungus
only ever takes a bit that's at a cut end or touches one of its own, and growing shiitake only takes
a bit that touches its own. It's only tested that waiting plants no shiitake outside the holes that
you plugged, that fungi spread and digest at all, and how fast they do.

**Mushrooms appear only where a connected colony has enough food and reaches the bark.** It's proved
that mushrooms appear on a log only by a move that thumps or soaks that very log. Each then stands
on a bit at the bark, in a connected colony of shiitake that had at least 30 dots of food. Such a
colony is called ready. It's also proved that every colony is found, whole and only once, and that
each ready one does fruit.

**Forcing a crop too soon wastes its reserves.** It's proved that a thump takes 60% of each colony's
food, rounded up, and a soak takes all of it, whether or not the colony is ready. Nothing else in
the wood changes. A colony that isn't ready gets nothing. The mushrooms on a ready one weigh what
that colony itself spent, times a rate that's never more than the timber can feed. How the weather
and the damp set that rate is only tested. All the mushrooms that a log ever gives weigh no more
than its spent shiitake wood can feed. None is lost or counted twice when it's picked, and the
harvest's total grows by just what each move picks.

**Every knock is honest.** It's proved that a knock gives the commonest of four kinds of wood among
the 64 bits beneath it, with ties going to the worse news, and the shiitake's food there to the
nearest dot. This month's chalk marks are true of the wood as it is now. An older mark stays as it
was until you knock on that spot again, or force the log, which wipes them all. Each frame of a
replay holds only knocks that are true of that frame's wood and were made in its month, and only
mushrooms that could grow on that wood. The estimate for the whole log is a guess from the spots
that you knocked this month. It's only tested that it's worked out right, and ignores older chalk.

**A move does only its own job.** It's proved that a knock changes only its own spot's mark, and
costs one of the log's knocks unless it's a repeat. A weighing changes only its log's notebook, and
keeps the earlier months' weights. Restacking changes no log, and no move but waiting touches a log
that it doesn't name. Each new month gives every log five knocks and ends its rest. A log that has
been split never changes again, and a move that's refused changes nothing.

**Every gram picked in a finished month is sold exactly once, in that month.** It's proved that only
waiting sells. It sells all that's been picked and isn't yet sold, including what it picks itself,
in one new row of the ledger for the month that's ending. No earlier row changes, and the purse is
the sum of the rows.

**Each taken order is paid or fined exactly once.** It's proved that an order can be taken just when
it's one to three months off and not taken already, and is never given back. Once its month has
ended, that month has exactly one row. There the order gets exactly its weight and pays in full, or,
if too little was picked, gets nothing and costs half its pay. The rest goes at the gate, for a coin
per full 100 g. Nothing but a missed order ever lowers the purse.

**Logs differ.** A log's vigor is slow, steady or lively. It's proved that your first three
drillings have one of each, as do the next three and so on, that Grandmother's oak is steady, and
that a log's vigor never changes. The rules name a vigor just for a log that was split at six months
or older, and call it too soon just for a younger one under rules 2 or 3. It's only tested that the
page names no other, that the question before a split gives that warning, that the three are
shuffled evenly, and that the shiitake's pace is halved or doubled.

**Forecasts, tabs and advice tell nothing about a log's inside that you haven't heard, weighed or
seen.** It's proved that a log's forecast and its tab depend only on its timber, dates, chalk,
weighings and standing mushrooms, and on when it was last forced. The advice depends only on those,
the orders, the ledger and the grams to sell. A forecast is proved to have figures just when the log
has been weighed this month, has an estimate of at least 30 dots, and isn't frozen or resting. That
it needs a knock from this month, the figures themselves, and how the page shows all this, are only
tested. So is that slow, steady and lively logs read the same on the page if they're left alone.

**The advice never tells you to thump for an order.** It's proved that, in a game with orders, it
never names a thump without naming a soak, and that while an order is due and unmet it says that a
soak gives more. It's also proved that in the first month it says that a forecast is only a guess
and a soak is surer, once you've taken an order, knocked three spots on Grandmother's oak and
weighed it, whenever that log is on the bench and unforced. The rest of the wording is only tested.

**No log is given more plugs twice, or has two plugs in one hole.** It's proved that a log can have
one to eight more plugs just when the game has rules 3 and isn't over, the log is at least three
months old and hasn't had any, and each goes in an empty hole of its own. No plug is ever moved or
taken out. Adding them changes nothing else in the log or the yard. After the next wait, whatever
was untouched in those holes is the shiitake's. How it grows from there is only tested.

**Every game under rules 1 or 2 comes out exactly as it did.** It's proved that no plugs can be added
in such a game, and that one under rules 1 has no orders or purse, and only steady logs. The rest is
only tested, against games that were recorded before there were newer rules.

**A game under rules 3 with no added plugs comes out as under rules 2.** It's proved that any other
move is allowed or refused alike, and leaves the same yard. That the two start alike is only tested.

### Where the proofs stop

They're about the game in rules/, and the advice. Every move is proved to end, but they say nothing
of one that panics, as it would if a sum of grams overflowed.

A few claims go on into the picture, and rest on Stet's experimental model of a page. The bench
only draws its own log's marks and standing mushrooms, and asks for a mark to be bright only if it's
this month's. A replay only draws the wood, plugs, marks and mushrooms of the frame that it's given.
These don't say that the page picks the right log or frame, that anything is drawn, or where or how
it looks. They leave out the mushrooms that hop to the basket.

The rest is only tested:

- **What the player is told of a knock.** For each of the four voices, tests check the sentence and
  the tones, and read the chalk's word and color back from the canvas. They also read back the dots,
  the fading of old chalk, and the marks on a replay's frames. The tones are heard at a port, so no
  test checks what Web Audio makes of them. The words are told apart as Liberation Serif draws them,
  so that test can fail on a machine that has Georgia, or neither.
- **The rest of the page.** Tests check that each control makes just its own move, and that each
  spot's button lies over its wood. They read the mushrooms and the split face back from the canvas.
- **A phone's screen.** At 390 by 800 pixels, tests check that each spot is at least 40 each way and
  the chalk's type at least 11, and that the purse, the order, the log, the message, the knocks
  left, Thump and Soak are all in view. The longest message leaves little room, so a wider font
  could push the buttons off.
- **A log's age.** From 320 to 1360 pixels wide, tests check that the age of the log on the bench is
  in a corner of the picture, as text that isn't hidden from a screen reader.
- **A split log on a phone.** At 390 by 800 and 390 by 664, tests open one in each way, and check
  that the picture, the vigor, Replay and the slider are on the screen and clear of each other.
- **A reset of the browser's graphics.** The picture is painted again as soon as the browser gives
  its canvases back. test/graphics_reset.mjs crashes Chromium's graphics process while tending and
  looking inside, and compares the pixels, apart from the falling weather. slow/graphics_reset.sh,
  which is run by hand, adds drilling, adding plugs and a standing crop, with and without motion.
- **More plugs on the page.** Tests choose, confirm and cancel, read the reasons for a refusal, and
  read the plugs back from the bark and the replay. They check that the log and both buttons are in
  view while you choose, on a phone and in a short window.
- **Orders on the page.** Tests read back the list, the purse, the messages, the ledger and the
  ending, and check when a wait stops or asks. Random games compare the ledger with a plain model.
- **The weight chart.** Tests read the bars against the scale, the years and the key, and the list
  of weighings that a screen reader gets. Nothing has been tried with a real screen reader.
- **The weather, weights, saving and the game's balance.** Tests play whole games, to check that
  listening pays better than thumping blindly, and earns at least a fifth more than forcing and
  promising by a log's age. Over 100 seeds that's 452 coins to 336. It doesn't hold against every
  blind player: a fixed plan for all 32 months, found by a search that isn't kept here, averaged 460
  with no knocks, and a listener tuned by a like search 486. None of these players adds plugs.

## Saved games

A save is a seed, the number of its rules and a list of moves, which are replayed when the page
opens. Tabs share one game. If a tab has missed another's moves, its next press only brings it up to
date.

**The player is told whenever the game that opens isn't all of the game that was saved.**

- A save that can't be read gives a new game. At the next move its text is set aside under
  "game.unread", and the page has no way back to it. A save with an unknown field counts as
  unreadable if it has no moves or no "rules", since that field may be either one under a damaged
  name. In any other save the field is ignored.
- A save whose "rules" is a number that this page doesn't have is treated the same, but its notice
  says that it's from another version. A save with no number is 1.
- A move that the rules refuse is left out, and the notice says how many were. The next move saves
  the game without them.
- The notice stays until it's dismissed, or the player moves or starts a new game in any tab.
  Dismissing it saves nothing, so a reload brings it back until then.
- The best harvest and the best purse are saved apart from the game, and are kept in every case.

It's proved that a save opens with no loss to report only if the game has the seed, the rules and
every move that were read from it, and that the count of moves left out is right. It's only tested
that a sound save is read as it was written, that the logs and the purse are what its moves make,
and that the page shows the right notice. Damage that leaves another sound game, such as a changed
digit in the seed, can't be noticed.

**A game is never replayed by rules other than those that it was played by.** The page has rules 1,
2 and 3. It's proved that a save is only replayed by the rules whose number was read from it, and
that a new game has the newest. It's only tested that a damaged word "rules" is noticed. No proof
makes the number go up when it should.

**Raise `newest_rules` in rules/versions.stet** whenever the same seed and moves could come out
differently: other wood, knocks, weights, crops or coins, or a move that's newly allowed or refused.
Nearly any change to a number, a table or the use of luck in rules/ does that. Raise it for a new
kind of move too. Words, pictures and sounds don't count. Never use a number twice, and leave the
default for a save with no number at 1. Games in progress keep their own rules, so make the change
depend on `Yard.rules`.

The tests in rules/record.stet and rules/record.tests pin rules 1 to 3: every month's weather, the
crop in each month, the prices, and some whole games. If one fails, you've changed saved games. They
notice most changes outside the calendar, but not all.

## Choices where the brief is silent

- Any log can be split, since telling when one is spent is part of the game. The page asks first,
  and says if it's too soon to learn the log's vigor. Once the game is over, it doesn't ask.
- A log can be forced once a month, and not in winter. Waiting picks any mushrooms that are left.
- Every colony spends food when it's startled, ready or not, and a little food is lost each month.
- A tie between kinds of wood gives the knock with the worse news. From worst to best, that's rattle
  (wild fungus), hollow (spent shiitake), ring (untouched wood) and thud (living shiitake).
- A window up to 540 pixels wide is a phone's. There the picture is cropped to the log and the
  stack, and is a fifth taller so that each spot is square. The weight and the key to the knocks
  come after Thump and Soak.
- Opening a split log scrolls the page to show the picture and the slider, in any window. If they
  don't both fit, it shows the picture.
- Wild fungi never fruit. They only stain the cut end.
- Where two fast fungi could take the same bit in the same week, the one on the left is favored. In
  warm, damp birch the shiitake wins such a bit from turkey tail about two times in three from the
  left, and one in twenty from the right. In the owner's model, plugs bunched on the left and their
  mirror image gave mean harvests within 0.4% of each other, so it stays.
- Vigor halves or doubles the shiitake's weekly chances to spread and to digest. It doesn't change
  the wild fungi, or how fast stored food is lost. No fungus moves more than a bit a week, so in
  warm weather a lively beech or birch spreads along the grain at less than twice the pace.
- An order that's due and unmet comes before any other advice, even at an empty place or over
  standing mushrooms. The advice doesn't work out whether a soak would be enough.
- A resting log has no forecast, since it can't be forced.
- A game under rules 1 has the forecasts and the tabs too, since they change nothing in it.
- While a thump or a soak plays out, its crop is kept off the tab and the order.
- The first game to end sets the best purse, even if that's below 0. Rules 2 and 3 share it.
- Added plugs show at once, but their shiitake enters the wood at the start of the next wait, even
  in winter. Any sooner, and it could make this month's chalk untrue. So a knock, a thump or a split
  in the same month finds the wood as it was.
- An added plug only takes in wood that's still untouched. One in wood that a fungus holds goes in
  all the same, and the player isn't told, since that would give away what's inside.
- The replay's frame for a thump or a soak has the plugs of that moment, so it leaves out any that
  were added later in the month.
- A save that was edited to drill one hole twice opens as it always did, and that hole has one plug.
  Adding plugs with a hole named twice is refused.
- While you choose holes for more plugs, Cancel and Add plugs take the place of the log's other
  controls. Going to another log, looking into a split one, waiting or reloading cancels the choice.

## The code

It's all in site/src. rules/ is the game and its claims, with no vars or views, and
rules/promises.stet says what each move may do. art/ draws on the canvas, state/ has what the page
remembers, and views/ has the markup.

The page uses Stet's look, icons, tabs, dialogs, tooltips and data table, and a toast for the notice
about a save. The message about a move isn't a toast, since it has to stay beside the log. The page
leaves out shortcuts, since every move is a button, and zoomable, since the log is made to be seen
whole and a press on it is a knock.
