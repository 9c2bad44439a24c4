# Penguins Below the Splashdown

Six penguin pairs nest by the landing pool of a closed water ride, where nobody turned off the wave
machine. You have a bucket of pebbles, a few fish and twelve eggs to keep dry.

    stet run --watch    # serves it at http://127.0.0.1:8080
    stet test           # needs Node 22.15 or later, and Chromium
    stet prove

It's written in Stet, whose pages are experimental. It has been tried only in Chromium.

## How to play

- **Pebbles (1).** Click a nest, or its label, warning or name, to raise it 2 cm. Its label says how many
  more it needs for the next wave, and has a warning triangle if that wave would cost an egg or a chick.
  Its card then gives the fewest pebbles that would prevent the loss, and says if full warmth alone would,
  as in "Loses an egg without 2 pebbles or full warmth."
- **Fish (2).** Click a penguin. A fed guard stays awake and can catch a thief. A fish for the one
  that's sitting, awake or dozing, also brings its eggs or chicks to full warmth at once, and it takes
  the fish however full it is if they need that. It brings back no lost young, and a soaking still counts.
- **Follow (3).** Click a pebble to prize it, and read everywhere that it has been. The penguins will want it too.
- **The valve (V).** Click the machine or the sea lion with any tool, or press the button, playing or
  paused. For 2 fish, a turn raises the next wave by 2 cm, and takes 2 cm off the highest of this
  year's waves after that one (the latest, on a tie). It can't be taken back. The row of waves marks
  each difference from the plan, and each year starts from its own plan.
- **Take back (Z).** Puts the pebble of your latest toss back in the bucket, from a nest or the shore, with
  any tool, playing or paused. It costs nothing, and undoes no time, fish, turn or choice of prize.

A turn is refused, changing nothing, with the first of these that applies:

1. The year is over.
2. This year has no wave after the next.
3. The next wave has left the machine, as it does five seconds before its crest. At the crest, the following wave becomes the next.
4. The turn would leave the next wave higher than the one that it lowers.
5. There are fewer than 2 fish.

So is a take-back, with the first of these:

1. There has been no toss since the last take-back, reload, save by another tab or new colony. A refused toss doesn't count.
2. A wave has crested since the toss, or its year has ended.
3. A penguin has picked the pebble up or stolen it, wherever it is now.
4. Its nest has no warning, and would have one without it.

Every ten chicks raised in finished years light a letter of the SPLASHDOWN sign, from the left. The
year that reaches 100 ends with a celebration, and the CLOSED board reads SANCTUARY from then on. Play goes on.

P pauses, F speeds up and ? explains. Without a mouse, Tab to the picture, aim with the arrows (faster
with Shift) and press Enter. The buttons on the pairs' cards deliver pebbles and fish too.

A year is eight waves, and takes under three minutes. Each pair then comes back wave-shy, suspicious,
brazen or smug, according to its luck. The waves grow until the fifth year. The colony is saved in
the browser, and plays in one tab at a time. It pauses when you leave its tab or window.

## The rules it keeps

The colony changes only by a tick of its clock, a new year or one of the player's moves (`world.stet`).
Each of those is proved to keep the rules on histories, thefts, grudges, waves and warnings below.

What a toss, a fish, a turn of the valve or a theft does is proved once it has been asked for. That a
click or a key asks for the right move, on the right nest or penguin, is only tested.

- Checked by the compiler: the page makes or loads a colony only as it opens, when another tab saves,
  or on starting over. It's proved to ask before starting over.
- Checked on every save, except on starting over: the colony carries on from the saved one, with no
  time, move, meal or turn of the valve undone and no pile rearranged. A tab that's behind pauses and takes up the
  saved colony, but for one case under "Limits". The choice of prize isn't compared, and two saves within a few milliseconds can still cross.
- Only tested: that the page never goes back to an earlier copy of the colony, and that a tab that's paused
  or left has saved all that it shows.

**Every pebble has exactly one location and an unbroken history** (`pebbles.stet`).
A pebble's location is the last entry of its history, and nothing else records who has it.

- Proved: there are always 120 pebbles. Each history starts in the pool, never goes back in time and
  takes only possible steps, so no pebble jumps from nest to nest. Play only adds to the end of a
  history, and never tries an impossible step. A beak holds one pebble at most.

**Of two pebbles in a nest, the one that came later lies above the other** (`pebbles.stet`).
That holds within one tick, whoever brought them. A save from before piles kept their order opens with
each tick's pebbles in the order of their numbers, and whatever comes next goes on top.

- Proved: a pebble that's moved to a nest lies above all that are there, no move changes the order of
  the others, and a pile is listed in that order.
- Only tested: that the picture draws that order, that the backwash and a thief take the top pebble
  (though a thief digs out the prize from any depth), that winter keeps the lowest five, and that the
  order survives a reload or a change of tab.

**A penguin steals only when it believes no owner is watching** (`fair_play.stet`, `theft.stet`).

- Proved: a penguin takes a pebble only from a neighbor's nest that it already believes unwatched, and
  needs a fresh look for each theft. A look gives it that belief just when it can see the nest, and sees
  no owner who can see it. While its eyes are open, it has to see that again at every tick. If it
  has the belief when the pebble should come loose, and the nest has a pebble, the theft succeeds.
- Proved: a theft rests on a look that the thief took in that same year. Nobody begins a year believing
  a nest unwatched, and a tug that began in an earlier year gets nothing. Winter sends every penguin
  that's scheming, sneaking or stealing for a stroll. The rest keep their jobs, and what's in their beaks.
- Only tested: that thieves do make attempts, and that their eyes are shut for just one second before the
  pebble comes loose. That second, and owners who come up from behind, are how thieves get caught.

**It holds grudges only for thefts it saw** (`fair_play.stet`, `theft.stet`, `sight.stet`).

- Proved: a penguin gains a grudge only as a pebble goes from its own nest to the thief's beak, with
  its own eyes on the thief. That theft stays in the pebble's history. A theft gives one
  grudge to each owner who saw it, and only winter ends a grudge. Nobody sees with their eyes shut or behind their back.
  A new colony has no beliefs or grudges.
- Only tested: how far and how wide a penguin sees.

**A nest stays dry whenever its rim stands above the wave** (`dryness.stet`, `surf.stet`, `brood.stet`).

- Proved: a rim is the ground's height plus 2 cm for each pebble. Each wave breaks at its crest, as high
  as it was forecast. A nest with a higher rim stays dry and keeps its young, its warmth and its height.
  Every other nest is soaked, and loses one of its young at most. Nothing else wets, chills or thins a
  brood, and only a new year replaces one. Only a theft, a soaking, winter or a take-back lowers
  a nest. The countdown gives the seconds to the next crest.
- Only tested: that the page shows that forecast and that countdown.

**A nest is called "safe" only when a wave is still to come this year and its rim stands above that
wave** (`prospects.stet`). Its label and card say "empty" if it has no eggs or chicks, else "soaked" or
"dry" once the year's last wave has crested, and else "needs N" or "safe". For two seconds after each
crest, the picture says "Soaked!" or "Dry!" instead, unless the game is paused.

- Proved: which of the five words applies, and that N is the fewest pebbles that would do.
- Only tested: that the label and the card show that word, and their colors.

**The valve only moves water, and a wave never changes once it has left the machine** (`valve.stet`,
`keeper.stet`, `dryness.stet`).

- Proved: a year's eight waves always add up to what was planned, and each year starts from its plan.
  Only a turn changes a wave, and never later than five seconds before its crest. A turn is made just
  when none of the five reasons under "How to play" applies, and a refused one changes nothing. It costs 2 fish, changes
  just the two waves that it should, by the amounts that the diary records, and never makes the year's highest wave higher.
- Only tested: which reason is given, and that the offer, the row of waves, the line and the water show the changed heights.

**A nest with no warning loses no young to the next wave, unless it's robbed or the valve is turned
first** (`prospects.stet`, `dryness.stet`).

- Proved: this holds whatever else happens before the crest, even a take-back. A nest has a warning just
  when the next wave would cost one of its young at its present rim and warmth. The warning gives the
  fewest pebbles that would prevent that, and is right about whether full warmth would.
- Proved: a fish fully warms the young that its eater is sitting on, and changes no other brood and no
  pair's tally. A sitter accepts a fish whenever its young aren't fully warm.
- Only tested: that the label and the card show the warning, and what the card says. That at 1366 by 768
  all six cards show whole with no scrolling, and that neither playing, a turn, a warning nor a grudge moves a button.

**Taking back a toss returns the very pebble that was tossed, and moves no other. A take-back that's
refused changes nothing** (`world.stet`, `keeper.stet`).

- Proved: the game remembers which pebble the latest toss moved, and a refused toss changes nothing.
  That toss can be taken back unless reason 2, 3 or 4 under "How to play" applies. A take-back puts that
  pebble in the bucket, lowers a nest that had it by 2 cm, and changes nothing else in the colony. It can't
  be repeated, and nothing else moves a pebble from a nest or the shore to the bucket.
- Only tested: which reason is given, the button's look, the key, and that the label and the card follow.
  That a reload or another tab's save leaves nothing to take back. That the pebble has its old place in
  the bucket, and what the prize's page says of it. That the button shows with no scrolling, and that no toss, take-back or refusal moves a button.

**A pebble tossed at a nest's label, warning or name lands in that nest** (`aiming.stet`, `art/markings.stet`).
Where parts of two nests overlap, the one drawn on top gets it. The other tools ignore the labels.

- Proved: given where the labels, marks and names were drawn, aiming a pebble at one picks the nest of
  the topmost, whatever lies under it.
- Only tested: that those places and their outlines are what the picture shows, that a click, a tap or
  Enter tosses to the nest that was picked, and that the ring shows it. That each mark is clear of every
  other nest, its sitter and its label.

**Fish acts on the penguin that you see where you click, and Follow on the pebble that you see there**
(`aiming.stet`, `art/layout.stet`). That's so even in front of the machine. Beside them, a fish goes to the
nearest belly within 75 of the picture's units, of which it's 1200 across. Follow takes the nearest pebble within
45, and on a tie the one on top. A penguin's outline is a few ovals, within 4 units of what's drawn in any pose.
A pebble's is the oval that's drawn, with its edge.

- Proved: given the order of drawing and the outlines, a fish is aimed at the frontmost penguin at that
  place, and Follow at the topmost pebble.
- Only tested: that the order and the outlines are what the picture shows, which is nearest, and that the
  ring shows what a click or Enter then picks.

**Nothing else on the page takes a tap that's on a button of the review or the welcome** (`stage.css`).
They lie over the hint and the cards, toasts stay outside them, and a failed save is reported inside them.
Only a dialog or a list that you open can cover them, until you close it.

- Only tested, at eleven sizes from 320 by 568 to 1920 by 1080.

**From 320 pixels up, the page fits the screen's width, with every button and tab whole.**

- Only tested, at fifteen widths, in the fonts of the machine that runs the tests.

**The sanctuary is won in the first year that brings the total to 100** (`sanctuary.stet`).

- Proved: the total and the winning year, given each finished year's chicks.
- Only tested: gathering those from the pairs' memories, the letters, the board and the review.

**A save is loaded only if its parts agree** (`soundness.stet`). No move, job, meal, shift, soaking, turn or
diary entry is in the future. Each beak and each pair of eyes fits its penguin's job, each grudge is an
owner's for a theft on record, and one of each pair is on duty at its own nest.

- Checked on every load: all that, and that the clock, the pairs' counts, the pebbles' layers and the
  positions aren't absurdly large. The waves add up to their plan, and lie between its lowest and its
  highest. If a save fails those checks, the page says so and starts a new colony.
- Proved: the parts of a new colony agree, and play keeps them so. A colony that passes the checks is
  resumed as it was. A penguin that's taking a pebble home always has one.
- Only tested: that play stays within those sizes, that a save reads back as it was written, and that nothing else panics.
- Not checked: that a save whose parts agree came from real play. The belief of a thief that's already
  tugging, which owner saw a theft, the order of a pile and which waves the turns changed are taken on
  trust, and the proofs hold from there on.

**An unreadable save is kept until you agree to erase it, and after "Erase and start over", nothing that
the game stored earlier stops the new colony from being saved** (`game.stet`). At the next save, the old one is
set aside if it fits beside the new colony and any that were set aside before. If it doesn't fit, or the colony
later outgrows the room that's left, the page says that starting over will let it save again.

- Only tested: all of that, against Chromium's own limit.

It's also proved that each winter adds the year's tally to a pair's memories and that none is ever
lost, and that a toss at a nest raises just that nest, unless the bucket is empty or the year is over.
Counting that tally, the moods that come of it, the partners' changing places, and what the page says and
draws are only tested. The sounds are run in a test, but nothing checks how they sound.

## Limits

- Histories are never trimmed, so a save grows by about 13 KB a year, and fills the browser's 5 MB near
  year 390. Saving then stops. The game plays on, and says that it can't save.
- A tab that's behind doesn't always take up the saved colony. If its own save has failed for lack of room,
  and another tab then saves, it overwrites nothing, and says that it can't save until it's reloaded.
- A release from before Take back can't read a save that has one. Each toss and its take-back add about 80 bytes to the save.
- A release from before the valve can't read a save whose diary has a turn, and drops the turns of any other.
- A save that was set aside isn't offered back. Setting one aside takes it out of storage and puts it
  back under another key, so a browser that crashes at just that moment could lose it.
- A hand-edited save that passes the checks is taken on trust. It can still have a thief tugging from
  across the beach, or both partners asleep until they're fed.

## Choices where the brief is silent

- Water that is exactly level with a rim gets in. A nest is judged once, at the wave's crest.
- Only a nest's owners resent a theft, and they forgive it at the end of the following year. A pair
  does notice pebbles going missing, without knowing whom to blame.
- Winter knocks each nest down to five pebbles at most. The rest roll into the pool, to come up again later.
- The next wave's dashed line is labeled with its height. At 40 cm or more there's no line, and a sign
  on the pool's wall says that the wave will cover the whole shore.
- Each card keeps room for a warning, so that no button moves. Its Grudges button, which reads "No grudges"
  when there are none, shows the names over the page, and doesn't pause the game. They close as the year ends.
- A touch screen gets larger buttons on the cards, unless the notebook is beside the picture in a window
  under 1024 pixels high. There they're the size that a mouse gets, so that six cards fit at 1366 by 768.
- On a phone, Take back shares a row with the valve. The buttons under the picture drop their icons when
  their row is 720 to 880 pixels wide, as it is at 768 by 1024, and the three tools do when it's under 368.
- On a phone, the welcome and the year's review lie over the foot of the window, for the same reason.
  The page scrolls behind them. On a wider screen the review hangs under the sign.
- A warning triangle stands on its label, just left of its own pile, and stays there whatever the label says.
- A label, mark or name reaches about a pixel past its edge, since a click is only reported to the pixel.
  A mark counts as the box around its triangle.
- Fish looks only for penguins, and Follow only for pebbles, so each reaches one that's behind something
  else. A penguin's shadow and bubble aren't part of it, nor is the prize's glow. A pebble in the air is where it's seen.
- Holding V or Z down counts as one press, and neither does anything while a dialog is open.
- Shortcuts go by the character that's typed, whatever the keyboard's layout.
- A turn of the valve needs no confirming.
- A pebble can be taken back from under one that a penguin has laid on it. It gets its old place in the bucket.
- A take-back that would give a nest a warning is refused, since a nest with no warning is promised its young.
- A toss that's taken back stays in the pebble's history, but isn't a visit. The prize's stamps and trail leave it out.
- A penguin that has set out for a pebble may keep after it, if it's taken back and tossed again in one pause.
- A warning can stay up for a nest that its sitter will warm in time, since it goes by the present warmth.
- A save that had already passed 100 chicks opens as a sanctuary, and names the year that won it. It's
  only celebrated at the end of that year.
- While the welcome or the year's review is up, toasts sit just outside it, by CSS anchor positioning.
- A save whose parts disagree isn't mended, since nothing says which part is right. Its text is set aside
  in the browser's storage as `colony.unread`, or `colony.unread.2` and so on if there are earlier ones.
- Starting over erases every save that was set aside, even one that fits, since the new colony will grow.
  Its question says so when there is one.

## The code

In site/src, `rules/` is the simulation, with no vars or views, and `art/` paints it on the canvas.
`game.stet` holds the game in progress, and the files beside it are the page's parts.

The page uses Stet's look, icons, tabs, dialogs, toasts, tooltips, popover, shortcuts, combobox and
data table. It leaves out extra/zoomable, because that zooms on a double click, and here two quick clicks
are two pebbles. It words a failed save's message itself, since Stet's notice can't say that starting over would help.
