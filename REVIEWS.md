# Reviews

## 2027-01-08, at f6db980

I found one bug, which is rare and in saving. I found none in the game's rules or in Take back.

### What I tried

- 4,500 random tosses, take-backs, fish, turns and spells of play on the built page in Chromium, over 25
  years of three colonies. After each, a separate checker compared the cards, the bucket and the save with
  README.md's rules. It met all four reasons to refuse a take-back.
- About 290 years of the rules alone, in which the keeper was idle, careful or random, or piled the
  bucket on the far shore. No penguin got stuck. In the 196 years that I checked, the save read back whole.
- Two real tabs, Back after another tab's moves, and starting over in the other tab. Z after a reload,
  after starting over and with Caps Lock. Keys behind each dialog, and a double click on "Begin year".
- Saves of 10 to 450 years (5.1 MB), which open in a second and play at about 60 frames a second, and the
  prize's history back to its first line. Storage that's full or forbidden, saves cut short, and the release before Take back.
- Pictures at 1366 by 768, and on touch screens 360 and 390 pixels wide.

### Bug: a large save that can't be read stops all saving, even after "Erase and start over"

- **Input.** Put a save of over 2.62 MB that can't be read in the browser's storage as `colony`. A colony
  reaches that size in 200 to 230 years. I used the first 2,650,000 characters of a 300-year save.
  Open the page, press Start over and "Erase and start over", start the season, toss a pebble, pause and reload.
- **Right answer.** The new colony comes back, with 9 pebbles. README.md says that a save that fails is set
  aside and a new colony starts, and the player has also agreed to erase the old one. Cut at 2,600,000 characters, it does that.
- **What it did.** Every save fails with "Your changes couldn't be saved on this device." The old text
  stays in `colony`, and there's no `colony.unread`. Each reload loses the new colony, and says again that
  the saved one couldn't be read. It's the same without starting over. Nothing on the page gets the player out of it.

### For the owner to decide

1. **Should a slip that removes a warning be final?** In the ticket's colony, double-click the Lifebuoy and press
   Take back. It's refused: "Without that pebble, the Lifebuoy would lose an egg or a chick." The ticket
   names a double click as a slip to undo, and gives no such refusal. This is README.md's first open question.
2. **Should a colony that was set aside be offered back?** I opened a 50-year colony that had one take-back
   in the release before Take back, and pressed Start. Back in today's release, the page showed year 1 and
   said nothing. The old colony was still in `colony.unread`, but only the browser's developer tools can get it back.
3. **Should phones narrower than 390 pixels fit?** The row of tools makes the page 364 pixels wide. So at 360
   the Follow button's edge is off the screen, and at 320 about half of it is.

The other gaps that I tried behave as README.md says. Once storage is full the page keeps saying so, and a reload
loses the play since then. A hand-edited save with every penguin asleep is accepted. A tab that
missed another's choice of prize saves its own over it. I didn't try two saves within a few milliseconds.

### What's called proved

In a copy, I made `world.stet` send the Lifebuoy's pebbles to the Turnstile, feed the wrong partner, ignore
some turns of the valve and remember a toss after a reload. All of that file's claims still proved.
README.md said that the proofs hold however a change is made, and now says where they stop.
