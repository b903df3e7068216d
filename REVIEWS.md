# Reviews

## 2027-01-09, at 4a86fde
**No bug found.**

### For the owner to decide
**`b` can't take back a mistake once its note has ended.** This is the open question in NOTES.md. It's deliberate, but a player will meet it. In Barn practice #0, phrase 1, play the ticket's opening and call faster twice at 17 s, as in its case 5. The bow runs short for the last 1.6 s of the long note, which ends at 23.25 s.
- `b` at 22 s goes back to 19 s, and the note can be mended.
- `b` at 23.6 s goes back only to 23.25 s, with the gauge at "0 m →". Pressing it again does nothing. The pause still offers "b back up" and doesn't say why it has stopped, and the review has "ran short for 1.6 s" and a score of 77.

The ticket says that `b` goes back 3 seconds, and again at each press, while SPEC.md says that each note is graded once. The program keeps the second. So a player who waits to see a note's grade is always too late, and has to start the phrase again. Should a practice be allowed to take a grade back?

### What was tried
- **Random play:** 800 whole tunes and practices, at all five levels, with the hints' calls, stray calls, `t`, `p` and some 9,000 presses of `b`. The tone and hair gauges, the number who are down, and the coming long note matched a separate model on every screen. So did each review's grades, faults, `×` and `@` marks, had and used, score and suggested phrase. After each `b` in a practice, the screen was the one from that moment. The model's crew and tones were copied from the code, so it doesn't judge those numbers.
- **Tunes:** seeds 0 to 9999 and 990000 to 999999 at every level. Each was composed in under 30 ms. With every call up to a tenth of a second out, the worst score was 97 and nobody fell. In a tenth of those tunes, every phrase was practiced with each hint 0.2 s late, and scored 100.
- **The built program, on a terminal:** `b` twice, at the start, in a pause, at half speed and while watching; shrinking the window and restoring it; Ctrl-Z and `fg`; hanging up; bad seeds; and no terminal.
- **Fast typing:** Royal visit #4242 took 109 s with no keys, and with 30 or 100 calls a second. A burst of 2,000 keys took 0.6 s. A script's steady flood, far beyond any keyboard, all but stopped the tune.

### Noticed
- `h` does nothing in a pause, so after `b` the hints can't be switched until the player carries on.
- No claim or test covers where the review puts a pileup's `@`. With every `@` moved to the chart's first column, all the claims and tests still passed. They're in the right place today.
