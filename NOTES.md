# Notes

## Open questions about the spec
None.

## Rules that must always hold
1. The bow never travels beyond either end, whatever I call.
2. What I hear comes from how fast the bow really moves and how hard it's really pressed, and not from what I called. A bow that isn't moving makes no sound.
3. Every tune that I'm given can be played: there's a bowing for it that this crew performs with every note sweet, no pileup and no running short.
4. Each note is graded once, when it ends, and its grade never changes.
5. If the bow ran short during a note, the review says so, and it never says so of another note.
6. Nobody falls over unless I reverse, and reversing never topples anyone when nobody is moving faster than a stroll, wherever the bow is.
7. The review never calls a split note too soft or too loud, and says "broken by a turn" only if the bow moved both ways during that note.
8. The hair gauge's number is never more than the hair that's left.
9. A practice is the real tune. My calls, apart from those that I took back, give exactly the tones, falls and grades that they would in the whole tune, had the old fiddler called it until then. So following the hints is always flawless.
10. A practice grades its three notes once each, and no others.
11. Practicing never earns a level, and never changes which tune I'm on.
12. After backing up, the bow and the crew go on exactly as if I had only just reached that moment.
13. A whole tune can never be backed up.
14. While the terminal takes no output, the tune waits for me, and none of my keys is lost.
15. Watching the old fiddler never changes whether I get hints.
16. The review's chart marks every pileup where it happened, and nowhere else.

## Other rules
- "Press" is a switch: calling it again tells the crew to ease off.
- The gaps between notes aren't graded, so the player may use them to turn, or to haul the bow to a better place.
- A note is graded by its best unbroken stretch of clean tone, in which a loudness that's one step out counts half. It's sweet from 85% of the note, fair from 60% and rough from 30%, and otherwise lost. A note that ran short is fair at best.
- A note is *split* if its clean tone stops and begins again within the note, and no unbroken stretch of clean tone, at whatever loudness, lasts 85% of it.
- For a note that isn't sweet, the review names the first of these that applies. A fault's length is all of its time in the note added up, and a tie goes to the one that began first.
  1. "ran short".
  2. "broken by a turn", if the note is split and the bow really moved both ways during it. A call to reverse isn't enough.
  3. For any other split note, whichever of "fell silent", "scraped" and "whistled" lasted longest.
  4. The fault that lasted longest.
- Sweet, fair and rough earn 3, 2 and 1 points, and the score is the percentage of the points for what's being played. A score of 60 in a whole tune makes the next tune one level harder. Any level can also be chosen from the menu.
- The next tune has the next seed, and 999999 is followed by 0.
- The bow runs short when the crew pulls against its end. Resting there doesn't count. Running short between notes is marked on the review's chart, but costs no note anything.
- The review's chart bends time a little, so that every note and every gap has columns of its own.
- Someone who falls is down for 3 to 5 seconds, and the bow is slower and lighter without them. A pileup costs nothing else.
- A crew that the bow's end has stopped is down to a stroll, whatever the standing order. After a reversal there, it sets off the other way at the pace that stands.
- Reversing from a stroll overtakes any call to hurry that's still on its way down the line, so nobody speeds up the old way.
- Each column of the ribbon is a quarter of a second. It shows a × if the bow ran short in that time, or else the latest break in the tone, or else how the quarter ended. So a briefer change of loudness may not show there.
- The hair gauge's number rounds down to a whole meter, in both directions.
- The crew is the same in every tune. Anyone who's still going the wrong way is drawn in yellow.
- A left or right arrow reverses only if it points against the standing order.
- Hints are on at first in the first two levels. They show the tune's own bowing, and don't adapt to what the player has done.
- Watching the old fiddler earns no review and no level. It ends at the menu, so watching from a review gives up that review's offer of the next tune.
- Starting a practice gives up a paused tune, or a review's offer of the next tune.
- A practice opens on the screen that the old fiddler would have left, with the ribbon and hints that have just gone by. Until the previous long note ends, the chart of orders and the tone gauge follow that note, though it gets no grade.
- A practice shows the hints that are due before it ends, including those in its last second, and no later ones.
- A practice's heading has the phrase's number in place of the tune's title, as there isn't room for both. The level and the seed still name the tune.
- `t` also works in a practice's pause, and while the old fiddler plays a phrase. It does nothing in a review or on the menu. In a pause of the old fiddler's phrase, `a` starts the player's own practice of it.
- `b` goes back 3 of the tune's seconds, but never past the practice's start or the end of a note that has been graded. The previous phrase's long note gets no grade, so it doesn't stop `b`.
- `b` always pauses the player's own practice and forgets the calls from the moment gone back to, even when there's no time left to take back.
- The player's own practice says "b can't go back past a graded note" whenever it's paused exactly at the end of one, whether by `b` or by `p`.
- An `@` is in the column of a moment when someone fell, at the height where the bow was then. One pileup can have several.
- Time that was taken back counts as never played, in the review and in the grade of a note that was under way.
- A long note has begun, and so leaves the "long note" line, at the moment that its "had" is read.
- The tune waits while the terminal is too small.
- Quitting or suspending during a stall takes effect once the terminal has taken all that was drawn.
