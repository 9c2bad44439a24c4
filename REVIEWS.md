# Reviews

## 2027-01-08, at f6db980

I found one bug, which is rare and in saving. I found none in the game's rules or in Take back.

### What I tried

- 4,500 random tosses, take-backs, fish, turns and spells of play on the built page in Chromium, over 25
  years of three colonies. After each, a separate checker compared the cards, the bucket and the save with
  README.md's rules. It met all four reasons to refuse a take-back.
- About 290 years of the rules alone, in which the keeper was idle, careful or random, or piled the
  bucket on the far shore. No penguin got stuck. In the 196 years that I checked, the save read back whole.
- Two real tabs, Back after another tab's moves, and starting over in the other tab. Z after a reload,
  after starting over and with Caps Lock. Keys behind each dialog, and a double click on "Begin year".
- Saves of 10 to 450 years (5.1 MB), which open in a second and play at about 60 frames a second, and the
  prize's history back to its first line. Storage that's full or forbidden, saves cut short, and the release before Take back.
- Pictures at 1366 by 768, and on touch screens 360 and 390 pixels wide.

### Bug: a large save that can't be read stops all saving, even after "Erase and start over"

- **Input.** Put a save of over 2.62 MB that can't be read in the browser's storage as `colony`. A colony
  reaches that size in 200 to 230 years. I used the first 2,650,000 characters of a 300-year save.
  Open the page, press Start over and "Erase and start over", start the season, toss a pebble, pause and reload.
- **Right answer.** The new colony comes back, with 9 pebbles. README.md says that a save that fails is set
  aside and a new colony starts, and the player has also agreed to erase the old one. Cut at 2,600,000 characters, it does that.
- **What it did.** Every save fails with "Your changes couldn't be saved on this device." The old text
  stays in `colony`, and there's no `colony.unread`. Each reload loses the new colony, and says again that
  the saved one couldn't be read. It's the same without starting over. Nothing on the page gets the player out of it.

### For the owner to decide

1. **Should a slip that removes a warning be final?** In the ticket's colony, double-click the Lifebuoy and press
   Take back. It's refused: "Without that pebble, the Lifebuoy would lose an egg or a chick." The ticket
   names a double click as a slip to undo, and gives no such refusal. This is README.md's first open question.
2. **Should a colony that was set aside be offered back?** I opened a 50-year colony that had one take-back
   in the release before Take back, and pressed Start. Back in today's release, the page showed year 1 and
   said nothing. The old colony was still in `colony.unread`, but only the browser's developer tools can get it back.
3. **Should phones narrower than 390 pixels fit?** The row of tools makes the page 364 pixels wide. So at 360
   the Follow button's edge is off the screen, and at 320 about half of it is.

The other gaps that I tried behave as README.md says. Once storage is full the page keeps saying so, and a reload
loses the play since then. A hand-edited save with every penguin asleep is accepted. A tab that
missed another's choice of prize saves its own over it. I didn't try two saves within a few milliseconds.

### What's called proved

In a copy, I made `world.stet` send the Lifebuoy's pebbles to the Turnstile, feed the wrong partner, ignore
some turns of the valve and remember a toss after a reload. All of that file's claims still proved.
README.md said that the proofs hold however a change is made, and now says where they stop.

## 2027-01-08, at ce30a3c

A second review, which looked where the first didn't. I found three small bugs, in pointing and layout.
None harms a save or breaks a proved rule. The program hasn't changed, so the first review's bug stands.

### What I tried

All of it was on the built page, in Chromium. Places are in the picture's units.

- 120 saves written by real play in five older releases, back to the first. Each opened, played on and reloaded.
- The welcome, a paused game and the year's review at 15 window sizes, from 568 by 320 to 3440 by 1440,
  and the review at about 40 more, with a mouse and with a touch screen.
- The Fish and Follow tools on things that overlap, and a nest of 90 pebbles.
- The almanac's pages, search and sorting. Its 84 rows for 14 years agree with the save, and its thefts with the pebbles' histories.
- The pebble picker, held keys, keys with Ctrl, Alt or Meta, and other keyboard layouts.
- Ten years of feeding the guards: 380 thefts, 51 thieves caught, and no shift over 63 seconds.
  Fifteen years with the sound on gave no error, and the heap stayed near 6 MB.
- The gap that the first review left: two tabs tossing within 0 to 30 ms, 35 times. Each time one toss
  counted, the other pebble stayed in the bucket, and both tabs agreed.

### Bug 1: a fish for a guard goes to a penguin that's walking behind it

- **Input.** Play the colony of seed 1 untended, and pause at tick 360. With Fish in hand, click the head
  of Flash, who is sitting on the Photo Spot, at (870, 557). Bea is behind, partly hidden by Flash.
- **Right answer.** Flash gets the fish. README.md says "Click a penguin", and Flash is what's drawn there.
- **What it did.** Bea, a neighbor on her way to a theft, ate it. A fish can't be taken back, and only the
  sitter's warms a nest. At tick 1050, (870, 563) feeds Greta in the same way. By the positions in that
  year's saves, a sitter's head is like this about 1% of the time. A mouse's ring names Bea first, but a tap has no such notice.

### Bug 2: on a tablet, the hint line lies over "Begin year" and takes its taps

- **Input.** On a touch screen of 1024 by 768, reach the review of the year that wins the sanctuary, with
  all six pairs wave-shy. I edited the chicks in a real 14-year save to total 100. Tap the middle of "Begin year 15".
- **Right answer.** The review can be read, and the next year begins.
- **What it did.** Nothing. "Click a nest to raise it 2 cm…" is printed across the button and the line
  about winter, and only the top 8 of the button's 44 pixels take a tap. Play, at the top, still works. In
  ordinary years the hint often crosses the review's foot at that size, and takes up to 14 pixels of the button
  in shorter windows. The overlap depends on how the review's text wraps, so other fonts will shift it.

### Bug 3: Follow picks a hidden pebble in place of the one that was clicked

- **Input.** In the colony of seed 1 at tick 0, double-click the sand at (700, 720), which leaves two
  pebbles. The gray one is drawn on top. With Follow in hand, click it.
- **Right answer.** The gray pebble is the prize: "Click any pebble to make it your prize."
- **What it did.** The prize was the green Lucky Sea Glass under it, even when another had been the prize
  before. None of 15 clicks on and around the gray one picked it.

### For the owner to decide

1. **Should a penguin forget a pebble that's taken back?** In seed 1 at tick 0, toss to the sand at
   (420, 470), play to tick 90 and pause. Juno is going for it. Take it back, toss it to (1130, 640) beside
   the Lifebuoy, and play. Juno crosses the whole beach and takes it to the Front Seat. With no first toss,
   or with one tick of play before the second, Wren takes it to the Lifebuoy. The ticket says "as if I'd
   never thrown it", but also that time doesn't go back.
2. **Should the valve be this easy to turn by mistake?** On that tablet, "Begin year" usually lies over "Turn
   valve", so a second tap about 0.4 seconds after the first spends 2 fish. A faster one doesn't. And on a Lifebuoy
   of 90 pebbles the sitter stands in front of the machine, so a fish aimed at its chest turns the valve.
3. **Should the shortcuts work on other keyboards?** With the key events of a Russian layout, the Z key
   does nothing. With a French one, the tools' digits need Shift. The buttons still work.
