# Notes

## Open questions about the spec
- It names four calls, and none of them takes weight off the bow. So "press" is a switch: calling it again tells the crew to ease off.
- It doesn't say whether the gaps between notes have to be silent. They aren't graded, so the player may use them to turn, or to haul the bow to a better place.

## Rules that must always hold
1. The bow never travels beyond either end, whatever I call.
2. What I hear comes from how fast the bow really moves and how hard it's really pressed, and not from what I called. A bow that isn't moving makes no sound.
3. Every tune that I'm given can be played: there's a bowing for it that this crew performs with every note sweet, no pileup and no running short.
4. Each note is graded once, when it ends, and its grade never changes.
5. If the bow ran short during a note, the review says so, and it never says so of another note.
6. Nobody falls over unless I reverse, and reversing is always safe once the whole crew is down to a stroll.
