# Penguins Below the Splashdown

Six penguin pairs nest by the landing pool of a closed water ride, where nobody turned off the wave
machine. You have a bucket of pebbles, a few fish and twelve eggs to keep dry.

    stet run --watch    # serves it at http://127.0.0.1:8080
    stet test           # needs Node 22.15 or later, and Chromium
    stet prove

It's written in Stet, whose pages are experimental. It has been tried only in Chromium.

## How to play

- **Pebbles (1).** Click a nest to raise it 2 cm. Its label says how many more it needs for the next wave.
- **Fish (2).** Click a penguin. A fed guard stays awake, warms its eggs and can catch a thief.
- **Follow (3).** Click a pebble to prize it, and read everywhere that it has been. The penguins will want it too.

P pauses, F speeds up and ? explains. The buttons on the pairs' cards make the same deliveries from a keyboard.

A year is eight waves, and takes under three minutes. Each pair then comes back wave-shy, suspicious,
brazen or smug, according to its luck. The waves grow until the fifth year. The colony is saved in
the browser, and plays in one tab at a time.

## The rules it keeps

**Every pebble has exactly one location and an unbroken history** (`pebbles.stet`).
A pebble's location is the last entry of its history, and nothing else records who has it.

- Proved: there are always 120 pebbles. Each history starts in the pool, never goes back in time and
  takes only possible steps, so no pebble jumps from nest to nest. A move adds one entry to one
  history and changes nothing else.
- Checked on every move: that the step is possible and in order. A bad one would panic, and wouldn't be recorded.
- Only tested: that the game never asks for a bad step or replaces a history, and that a beak holds one pebble at most.

**A penguin steals only when it believes no owner is watching** (`theft.stet`, `mind.stet`).

- Proved: a look leaves that belief just when the thief can see the nest, and sees no owner who can
  see it. An attempt succeeds just when the thief holds the belief, and the nest is someone else's and
  has a pebble. No other code forms the belief, or moves a pebble from a nest to a beak.
- Only tested: that the look is one second old when the pebble comes loose. That second, and owners
  who come up from behind, are how thieves get caught.

**It holds grudges only for thefts it saw** (`theft.stet`, `mind.stet`, `sight.stet`).

- Proved: a theft gives one grudge to each owner who could see the thief, and changes nobody else's.
  No other code starts a grudge. Nobody sees with their eyes shut or behind their back.
- Only tested: how far and how wide a penguin sees.

**A nest stays dry whenever its rim stands above the wave** (`surf.stet`, `brood.stet`).

- Proved: a rim is the ground's height plus 2 cm for each pebble. When a wave breaks, a nest with a
  higher rim stays dry and keeps its young, its warmth and its height, and every other nest is soaked.
  Nothing else soaks a nest.
- Only tested: that the wave which breaks is the one that was forecast, and comes on time.

The partners' turns, the pairs' moods, saving, and what the page says and draws are only tested. The
sounds are run in a test, but nothing checks how they sound.

## Choices where the brief is silent

- Water that is exactly level with a rim gets in. A nest is judged once, at the wave's crest.
- Only a nest's owners resent a theft, and they forgive it at the end of the following year. A pair
  does notice pebbles going missing, without knowing whom to blame.
- Winter knocks each nest down to five pebbles at most. The rest roll into the pool, to come up again later.
- Histories are never trimmed, so a save grows with every year that's played.

## The code

In site/src, `rules/` is the simulation, with no vars or views, and `art/` paints it on the canvas.
`game.stet` holds the game in progress, and the files beside it are the page's parts.

The page uses Stet's look, icons, tabs, dialogs, toasts, tooltips, shortcuts, combobox and data
table. It leaves out extra/zoomable, because that zooms on a double click, and here two quick clicks
are two pebbles.
