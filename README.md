# Penguins Below the Splashdown

This is a game that runs in a browser. Six penguin pairs nest by the landing pool of a closed water
ride, where nobody turned off the wave machine. You have a bucket of pebbles, a few fish and twelve
eggs to keep dry, and every penguin is willing to rob its neighbors. Raise 100 chicks, and the park
becomes a sanctuary.

## How to run it

It's written in Stet, whose pages are experimental, and it has been tried only in Chromium.

    stet run --watch    # serves the game at http://127.0.0.1:8080
    stet test           # needs Node 22.15 or later, and Chromium
    stet prove

## How to play

Keep each nest's rim above the next wave. A wave that gets in chills the nest, and can cost an egg
or a chick. You can make any of these moves while the game is playing or paused.

- **Toss a pebble (1).** Click a nest to raise it 2 cm. Its label says how many more it needs.
- **Throw a fish (2).** Click a penguin. A fed guard stays awake to catch thieves, and warms its
  young.
- **Follow a pebble (3).** Click one to make it your prize, and read everywhere that it has been.
  The penguins will want it too.
- **Turn the valve (V).** For 2 fish, the next wave rises 2 cm and the highest later one falls as
  much.
- **Take back (Z).** This returns the pebble of your latest toss to the bucket.

P pauses, F speeds up and ? explains. Without a mouse, Tab to the picture, aim with the arrows
(faster with Shift) and press Enter. The buttons on the pairs' cards deliver pebbles and fish too.

A year is eight waves, and takes under three minutes. Each pair then comes back wave-shy,
suspicious, brazen or smug, according to its luck. The waves grow until the fifth year. The colony
is saved in the browser, and pauses when you leave its tab or window.

### A first wave

In a new colony you have 10 pebbles, and the first wave is 22, 23 or 24 cm high. The Splash Zone's
rim is at 22 cm, so it would be soaked.

1. Before you start, click the Splash Zone five times. Its label reads "32 cm · safe".
2. Click the Front Seat four times and the Lifebuoy once, since thieves may lower them. They read
   "32 cm · safe" and "30 cm · safe", and your bucket is empty.
3. Press "Start the season", and wait 16 seconds. The wave crests, every nest says "Dry!", and you
   get 3 more pebbles.

## What is proved, and what is only tested

The compiler proves that these hold in every game:

- Every pebble has exactly one location and an unbroken history.
- A penguin steals only when it believes no owner is watching, and holds grudges only for thefts it
  saw.
- A nest stays dry whenever its rim stands above the wave.
- A nest with no warning loses no young to the next wave, unless it's robbed or the valve is turned
  first.
- The valve only moves water, and a take-back returns just the pebble that was tossed.

Those proofs start once a move has been asked for. It's only tested that a click or a key asks for
the right move, on the right nest or penguin. All that the page says and draws is only tested too,
and so is most of saving. The sounds are run in a test, but nothing checks how they sound.

## The rules in detail

The colony changes only by a tick of its clock, a new year or one of the player's moves
(`world.stet`). Each is proved to keep the rules on histories, thefts, grudges, waves and warnings.

### Pebbles (`pebbles.stet`)

A pebble's location is the last entry of its history, and nothing else records who has it.

- Proved: there are always 120 pebbles, and a beak holds one at most. Each history starts in the
  pool, never goes back in time and takes only possible steps, so no pebble jumps from nest to nest.
  Play only adds to its end, and never tries an impossible step.
- Proved: a toss at a nest raises just that nest, unless the bucket is empty or the year is over. A
  pebble that comes to a nest lies above all that are there, even within one tick, and no move
  reorders the others.
- Only tested: the picture draws that order, and it survives a reload or a change of tab. The
  backwash and a thief take the top pebble, though a thief digs out the prize from any depth. Winter
  leaves a nest its lowest five, and the rest roll into the pool, to come up later.

### Thefts and grudges (`fair_play.stet`, `theft.stet`, `sight.stet`)

Owners forgive a theft at the end of the following year. A pair notices pebbles going missing, even
without knowing whom to blame. A card's Grudges button, which otherwise reads "No grudges", shows
the names over the page without pausing. They close as the year ends.

- Proved: a penguin takes a pebble only from a neighbor's nest that it already believes unwatched,
  and needs a fresh look for each theft. A look gives that belief just when it can see the nest, and
  sees no owner who can see it. While its eyes are open, it has to see that again at every tick. If
  it has the belief when the pebble should come loose, and the nest has one, the theft succeeds.
- Proved: no such belief outlasts a winter, and a tug from an earlier year gets nothing. Winter
  sends every penguin that's scheming, sneaking or stealing for a stroll. The rest keep their jobs,
  and what's in their beaks.
- Proved: a penguin gains one grudge just when it sees a thief take a pebble from its own nest, and
  that theft stays in the pebble's history. Only winter ends a grudge. Nobody sees with their eyes
  shut or behind their back. A new colony has no beliefs or grudges.
- Only tested: how far and how wide a penguin sees, that thieves make attempts, and that they shut
  their eyes for just one second before the pebble comes loose. That second, and owners who come up
  from behind, are how they get caught.

### Waves (`dryness.stet`, `surf.stet`, `brood.stet`)

- Proved: a rim is the ground's height plus 2 cm for each pebble, and only a theft, a soaking,
  winter or a take-back lowers it. Each wave breaks once, at its crest, as high as it was forecast.
  A nest with a higher rim keeps its young, its warmth and its height. Any other is soaked, even if
  it's level with the water, and loses one of its young at most. Nothing else wets, chills or thins
  a brood, and only a new year replaces one. The countdown gives the seconds to the next crest.
- Only tested: the page shows that forecast and countdown, and a dashed line labeled with the next
  wave's height. At 40 cm or more there's no line, and a sign on the pool's wall says that the wave
  will cover the whole shore.

### Labels, warnings and fish (`prospects.stet`, `dryness.stet`, `keeper/fish.stet`)

- Proved: a nest is "empty" if it has no young, else "soaked" or "dry" once the year's last wave has
  crested. Otherwise it's "safe" if its rim stands above the next wave, or "needs N", the fewest
  pebbles that would do.
- Proved: a nest has a warning just when the next wave would cost one of its young at its present
  rim and warmth, even if its sitter will warm it in time. The warning gives the fewest pebbles that
  would prevent that, and whether full warmth alone would. A nest with none loses no young to that
  wave, whatever happens first, unless it's robbed or the valve is turned.
- Proved: a fish for the sitter, awake or dozing, fully warms its young at once, and it accepts one
  however full it is if they need that. A fish revives no young, undoes no soaking, and changes no
  other brood and no pair's tally.
- Only tested: the label and the card show that word, in its color. For two seconds after a crest,
  the label says "Soaked!" or "Dry!" instead, unless the game is paused. A card gives its warning,
  as in "Loses an egg without 2 pebbles or full warmth." A triangle stands on the label, just left
  of its own pile whatever the label says, and clear of every other nest, sitter and label.

### The valve (`valve.stet`, `keeper/turns.stet`, `dryness.stet`)

Press its button, or click the machine or the sea lion with any tool. A turn is made at once, and
can't be taken back. It's refused with the first of these reasons that applies:

1. The year is over.
2. This year has no wave after the next.
3. The next wave has left the machine, as it does five seconds before its crest. At the crest, the
   following wave becomes the next.
4. The turn would leave the next wave higher than the one that it lowers.
5. There are fewer than 2 fish.

- Proved: a turn is made just when none applies, and a refused one changes nothing. It costs 2 fish,
  raises the next wave 2 cm, and takes 2 cm off the highest after it this year (the latest, on a
  tie), as the diary records. It never makes the year's highest wave higher. Nothing else changes a
  wave, so none changes once it has left the machine. A year's waves add up to its plan, and each
  year starts from its own.
- Only tested: which reason is given, and that the offer, the line, the water and the row of waves
  show the changed heights. The row marks each difference from the plan.

### Taking back (`world.stet`, `keeper/take_backs.stet`)

It works with any tool, on the shore or in a nest, even under a pebble that a penguin has laid
since. It's refused with the first of these reasons that applies:

1. There has been no toss since the last take-back, reload, save by another tab or new colony.
2. A wave has crested since the toss, or its year has ended.
3. A penguin has picked the pebble up or stolen it, wherever it is now.
4. Its nest has no warning, and so is promised its young, but would have one without it.

- Proved: the latest toss can be taken back, once, unless reason 2, 3 or 4 applies. A refused toss
  or take-back changes nothing. A take-back puts that very pebble in the bucket, lowers a nest that
  had it by 2 cm, and changes nothing else, so it costs nothing and undoes no time, fish, turn or
  choice of prize. Nothing else moves a pebble from a nest or the shore to the bucket.
- Only tested: reason 1, which reason is given, the button's look, the key, and that the label and
  the card follow. The pebble gets its old place in the bucket. The toss stays in its history, but
  the prize's stamps and trail don't count it as a visit. A penguin that has set out for the pebble
  may keep after it, if it's tossed again in the same pause.

### Years and the sanctuary (`seasons.stet`, `sanctuary.stet`)

Every ten chicks of finished years light a letter of the SPLASHDOWN sign, from the left. The first
year that brings the total to 100 wins the sanctuary, and only its end is celebrated. From then on,
even in an older save, the review names that year and the CLOSED board reads SANCTUARY. Play goes
on.

- Proved: each winter adds the year's tally to a pair's memories, and none is ever lost. The total
  and the winning year are right, given each finished year's chicks.
- Only tested: counting the tally, gathering those chicks, the moods and the partners' changing
  places.

### Pointing and keys (`aiming.stet`, `pointing.stet`, `art/layout.stet`)

A click, a tap or Enter acts on the first of these that there is, and a ring shows which:

1. The topmost thing of the tool's own kind at that place, even behind something else. For Pebbles
   that's a nest's label, warning or name, for Fish a penguin, and for Follow a pebble.
2. The valve.
3. Whatever is within reach. A pebble goes to the nest or the bare shore there. A fish goes to the
   nearest belly within 75 of the picture's units, of which it's 1200 across. Follow takes the
   nearest pebble within 45, and on a tie the top one.

A label, a name or the box around a triangle reaches about a pixel past its edge, since a click is
only reported to the pixel. A penguin's outline is within 4 units of what's drawn, without its
shadow or bubble. A pebble's is the oval that's drawn, even in the air, with its edge and without
the prize's glow.

Shortcuts go by the character that's typed. Holding V or Z counts as one press, and neither works
while a dialog is open.

- Proved: the first of those three choices, given the order of drawing and the outlines.
- Only tested: the other two, the ring, and that the order and the outlines are what the picture
  shows.

### The page

None of this is proved. It's tested in the fonts of the machine that runs the tests.

- **No button moves** for play, a toss, a take-back, a turn, a refusal, a warning or a grudge. So
  each card keeps room for a warning, and on a phone the welcome and the year's review lie over the
  foot of the window, with the page scrolling behind them. On a wider screen the review hangs under
  the sign.
- **From 320 pixels up, the page fits the screen's width,** with every button and tab whole, as
  tested at fifteen widths. Take back shows with no scrolling, and on a phone shares a row with the
  valve. The buttons under the picture drop their icons when their row is 720 to 880 pixels wide, as
  at 768 by 1024, and the three tools do when it's under 368.
- **At 1366 by 768, all six cards show whole with no scrolling.** A touch screen gets larger buttons
  on them, unless the notebook is beside the picture in a window under 1024 pixels high.
- **Nothing else takes a tap that's on a button of the welcome or the review,** as tested at eleven
  sizes from 320 by 568 to 1920 by 1080. They lie over the hint and the cards, toasts sit just
  outside them by CSS anchor positioning, and a failed save is reported inside them. Only a dialog
  or a list that you open can cover them.

### Saving (`saving.stet`, `soundness.stet`)

**The colony plays in one tab at a time.** A tab that's behind pauses and takes up the saved colony,
but see "Limits".

- Checked by the compiler: the page makes or loads a colony only as it opens, when another tab
  saves, or on starting over. It's proved to ask before starting over.
- Checked on every other save: the colony carries on from the saved one, with no time, move, meal or
  turn undone and no pile rearranged. The choice of prize isn't compared.
- Only tested: the page never goes back to an earlier colony, a tab that's paused or left has saved
  all that it shows, and a save reads back as it was written. One from before piles kept their order
  opens with each tick's pebbles in the order of their numbers.

**A save is loaded only if its parts agree.** No move, job, meal, shift, soaking, turn or diary
entry is in the future. Each beak and each pair of eyes fits its penguin's job, each grudge is an
owner's for a theft on record, and one of each pair is on duty at its own nest.

- Checked on every load: all that, and that the clock, counts, layers and positions aren't absurdly
  large. The waves add up to their plan, and lie between its lowest and its highest.
- Proved: the parts of a new colony agree, and play keeps them so. A colony that passes the checks
  is resumed as it was. A penguin that's taking a pebble home always has one.
- Only tested: play stays within those sizes, and nothing else panics.

**A save that can't be read, or fails those checks, is kept until you agree to erase it.** The page
says that it couldn't be read, and starts a new colony. It isn't mended or offered back. The next
save sets it aside as `colony.unread`, or `colony.unread.2` and so on, if it fits beside the new
colony and any that were set aside before. If it doesn't, or the colony outgrows the room that's
left, the page says that starting over will let it save again. Starting over erases every such save,
even one that fits, and its question says so when there is one. After that, nothing that the game
stored earlier stops the new colony from being saved.

- Only tested: all of that, against Chromium's own limit.

## Limits

- Histories are never trimmed, so a save grows by about 13 KB a year, and by about 80 bytes for each
  toss that's taken back. It fills the browser's 5 MB near year 390. The game then plays on, and
  says that it can't save.
- If a tab's own save has failed for lack of room, and another tab then saves, the first tab doesn't
  take up that colony. It overwrites nothing, and says that it can't save until it's reloaded.
- Two tabs' saves can cross if they come within a few milliseconds.
- Setting a save aside takes it out of storage and puts it back under another key, so a browser that
  crashes at just that moment could lose it.
- Nothing checks that a save whose parts agree came from real play, and the proofs hold from there
  on. The belief of a thief that's already tugging, which owner saw a theft, the order of a pile and
  which waves the turns changed are taken on trust. So a hand-edited save can have a thief tugging
  from across the beach, or both partners asleep until they're fed.
- A release from before Take back can't read a save that has one. A release from before the valve
  can't read a save whose diary has a turn, and drops the turns of any other.

## The code

In site/src, `rules/` is the simulation, with no vars or views, and `art/` paints it on the canvas.
`game.stet` holds the game in progress, `saving.stet` stores it, and the files beside them are the
page's parts.

A file's tests are beside it, under its name. A rule that spans several files has a test file named
for the rule, such as `warnings.tests`, `steady_buttons.tests` or `other_tabs.tests`. The page
tests' helpers are in `visiting.tests`, `reading.tests` and `picture.tests`. The colonies and ticks
that any test can start from are in `rules/colonies.tests` and `rules/moments.tests`.

The page uses Stet's look, icons, tabs, dialogs, toasts, tooltips, popover, shortcuts, combobox and
data table. It leaves out extra/zoomable, because that zooms on a double click, and here two quick
clicks are two pebbles. It words a failed save's message itself, since Stet's notice can't say that
starting over would help.
