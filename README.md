# Thump the Mushroom Logs

A small game about growing shiitake. You have three years, room for four logs, and one old oak that
your grandmother left you. The fungus is hidden inside the wood, so you judge by ear and by weight
when to startle it into fruiting.

- **Drill** a log: choose the timber, place its eight plugs, and choose how the logs are stacked.
  Wild fungi race the shiitake from the cut ends.
- **Knock** by pressing the bark, five times a month for each log, and **weigh** it.
- **Thump** or **soak** it when you think that one colony has 30 dots of food. If you're too soon,
  the food is wasted.
- **Split** it to see the borders, and replay its life with your knocks laid over the truth.

It works with a mouse, a finger or a keyboard, and saves after every move.

It's written in Stet, whose pages are experimental. It has only been tried in Chromium, and its
sounds haven't been checked by any test. Running it needs Node 22.15 or later.

    stet run --watch    # serves it at http://127.0.0.1:8080
    stet prove          # proves the claims
    stet test           # runs the tests, of which the page's need Chromium
    stet release        # writes the site to site/dist

## The rules that it keeps

A log is modeled as the slice that the axe opens, 64 bits of wood long and 16 deep.

**Each bit belongs to at most one fungus, and is digested only once.** A bit's type has room for one
owner. It's proved that a bit never changes hands, that digested wood never grows back, and that
spent food never returns. It's also proved that all the mushrooms a log ever gives weigh no more
than its spent shiitake wood can feed.

**Mushrooms appear only where a connected colony has enough food and reaches the bark.** It's proved
that mushrooms appear only when a log is thumped or soaked, and that each then stands on a bit at
the bark, in a connected patch of shiitake that had food in at least 150 bits. The other direction
is only tested: that whole colonies are found, and that a ready one does fruit, with the right
weight.

**Every knock is honest.** It's proved that a knock gives the commonest of four kinds of wood among
the 64 bits beneath it, and the shiitake's food there to the nearest dot of five bits. It's proved
that knocking leaves the wood as it was, and that this month's chalk marks are true of the wood as
it is now. Older marks fade, and forcing a log wipes them all. The estimate for the whole log is
only a guess from the spots that you chose.

The rest is only tested: how fungi enter and spread, the weather, weighing, saving, and all that the
page says and draws. Those tests read the chalk dots, the mushrooms and the split face back from the
canvas. One plays whole games, to check that listening pays better than thumping blindly.

## Choices where the brief is silent

- Any log can be split, since telling when one is spent is part of the game. The page asks first.
- A log can be forced once a month, and not in winter. Waiting picks any mushrooms that are left.
- Every colony spends food when it's startled, ready or not, and a little food is lost each month.
- A tie between kinds of wood gives the knock with the worse news. From worst to best, that's rattle
  (wild fungus), hollow (spent shiitake), ring (untouched wood) and thud (living shiitake).
- Wild fungi never fruit. They only stain the cut end.
- A save is a seed and a list of moves, so a change to the rules changes saved games too. A test in
  rules/record.stet notices that.

## The code

It's all in site/src. rules/ is the game and its claims, with no vars or views. art/ draws on the
canvas, state/ has what the page remembers, and views/ has the markup.

The page uses Stet's look, icons, tabs, dialogs, tooltips and data table. It leaves out toasts,
since its one message has to stay beside the log until the next move, and shortcuts, since every
move is a button. It leaves out zoomable, since the picture is made to be seen whole and a press on
it is a knock.
