# Notes

## Open questions about the spec
None.

## Rules that must always hold
1. The bow never travels beyond either end, whatever I call.
2. What I hear comes from how fast the bow really moves and how hard it's really pressed, and not from what I called. A bow that isn't moving makes no sound.
3. Every tune that I'm given can be played: there's a bowing for it that this crew performs with every note sweet, no pileup and no running short.
4. Each note is graded once, when it ends, and its grade never changes. A practice grades its own three notes, and no others.
5. Nobody falls over unless I reverse, and reversing never topples anyone when nobody is moving faster than a stroll, wherever the bow is.
6. The review tells me what really happened. It says that a note ran short exactly when the bow ran short during it. It never calls a split note too soft or too loud, and says "broken by a turn" only if the bow moved both ways during that note. Its chart marks every pileup where it happened, and nowhere else.
7. The hair gauge's number is never more than the hair that's left.
8. A practice is the real tune. My calls, apart from those that I took back, give exactly the tones, falls and grades that they would in the whole tune, had the old fiddler called it until then. So following the hints is always flawless, and after backing up, the bow and the crew go on exactly as if I had only just reached that moment.
9. A whole tune can never be backed up.
10. Practicing never earns a level, and never changes which tune I'm on.
11. Watching the old fiddler never changes whether I get hints.
12. While the terminal takes no output, the tune waits for me, and none of my keys is lost.

## Other rules
### The crew and the bow
- The crew is the same in every tune. Anyone who's still going the wrong way is drawn in yellow.
- A left or right arrow reverses only if it points against the standing order.
- Reversing from a stroll overtakes any call to hurry that's still on its way down the line, so nobody speeds up the old way.
- Someone who falls is down for 3 to 5 seconds, and the bow is slower and lighter without them. A pileup costs nothing else.
- The bow runs short when the crew pulls against its end. Resting there doesn't count.
- A crew that the bow's end has stopped is down to a stroll, whatever the standing order. After a reversal there, it sets off the other way at the pace that stands.

### Playing
- The gaps between notes aren't graded, so the player may use them to turn, or to haul the bow to a better place. Running short there is marked on the review's chart, but costs no note anything.
- Each column of the ribbon is a quarter of a second. It shows a × if the bow ran short in that time, or else the latest break in the tone, or else how the quarter ended. So a briefer change of loudness may not show there.
- Hints are on at first in the first two levels. They show the tune's own bowing, and don't adapt to what the player has done.
- The next tune has the next seed, and 999999 is followed by 0.
- Watching the old fiddler ends at the menu, and earns no level.
- Starting to watch or to practice gives up a review's offer of the next tune. Starting a practice also gives up a paused tune.

### The review
- A note that isn't sweet, and neither ran short nor was broken by a turn, is given the fault that lasted longest. For a split note, only "fell silent", "scraped" and "whistled" count. A fault's length is all of its time in the note added up, and a tie goes to the one that began first.
- Sweet, fair and rough earn 3, 2 and 1 points, and the score is the percentage of the points for what's being played.
- The chart bends time a little, so that every note and every gap has columns of its own.
- One pileup can have several `@`s, since its villagers fall at different moments.

### Practicing
- A practice opens on the screen that the old fiddler would have left, with the ribbon and hints that have just gone by. Until the previous long note ends, the chart of orders and the tone gauge follow that note. It gets no grade, so it doesn't stop `b`.
- A practice shows the hints that are due before it ends, including those in its last second, and no later ones.
- A practice's heading has the phrase's number in place of the tune's title, as there isn't room for both.
- `t` also works in a practice's pause, and while the old fiddler plays a phrase. It does nothing in a review or on the menu.
- In a pause of the old fiddler's phrase, `a` starts the player's own practice of it.
- Even when there's no time left to take back, `b` pauses and forgets the calls made at that very moment.

### The terminal
- The tune waits while the terminal is too small.
- Quitting or suspending during a stall takes effect once the terminal has taken all that was drawn.
