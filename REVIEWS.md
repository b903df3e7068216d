# Reviews

## 2027-01-09, at 4a86fde
**No bug found.**

### For the owner to decide
**`b` can't take back a mistake once its note has ended.** This is the open question in NOTES.md. It's deliberate, but a player will meet it. In Barn practice #0, phrase 1, play the ticket's opening and call faster twice at 17 s, as in its case 5. The bow runs short for the last 1.6 s of the long note, which ends at 23.25 s.
- `b` at 22 s goes back to 19 s, and the note can be mended.
- `b` at 23.6 s goes back only to 23.25 s, with the gauge at "0 m →". Pressing it again does nothing. The pause still offers "b back up" and doesn't say why it has stopped, and the review has "ran short for 1.6 s" and a score of 77.

The ticket says that `b` goes back 3 seconds, and again at each press, while SPEC.md says that each note is graded once. The program keeps the second. So a player who waits to see a note's grade is always too late, and has to start the phrase again. Should a practice be allowed to take a grade back?

### What was tried
- **Random play:** 800 whole tunes and practices, at all five levels, with the hints' calls, stray calls, `t`, `p` and some 9,000 presses of `b`. The tone and hair gauges, the number who are down, and the coming long note matched a separate model on every screen. So did each review's grades, faults, `×` and `@` marks, had and used, score and suggested phrase. After each `b` in a practice, the screen was the one from that moment. The model's crew and tones were copied from the code, so it doesn't judge those numbers.
- **Tunes:** seeds 0 to 9999 and 990000 to 999999 at every level. Each was composed in under 30 ms. With every call up to a tenth of a second out, the worst score was 97 and nobody fell. In a tenth of those tunes, every phrase was practiced with each hint 0.2 s late, and scored 100.
- **The built program, on a terminal:** `b` twice, at the start, in a pause, at half speed and while watching; shrinking the window and restoring it; Ctrl-Z and `fg`; hanging up; bad seeds; and no terminal.
- **Fast typing:** Royal visit #4242 took 109 s with no keys, and with 30 or 100 calls a second. A burst of 2,000 keys took 0.6 s. A script's steady flood, far beyond any keyboard, all but stopped the tune.

### Noticed
- `h` does nothing in a pause, so after `b` the hints can't be switched until the player carries on.
- No claim or test covers where the review puts a pileup's `@`. With every `@` moved to the chart's first column, all the claims and tests still passed. They're in the right place today.

## 2027-01-09, second review, at bfb389a
**One bug found.**

### Bug: when the terminal falls behind, the tune runs on unseen and the keys are held back
A stalled or slow connection does this to a player.

**Input.** Run `tmp/main --seed 0` on a pseudo-terminal, and press `1`. Call `f` at 2 s and 2.75 s, `s` at 6.75 s, `r` at 7.5 s and 12.5 s, and `f` at 13.25 s, which are the hints. Hold the terminal's output from 6 s to 9 s, by `tcflow` with `TCOOFF` and then `TCOON`.

**Right answer.** NOTES.md says, "On a terminal that can't keep up, it slows down and skips nothing." So the tune should still be near 6 s when the screen comes back. Or, had it kept time and taken each key as it came, these calls score 100 with nobody down, as they do without the hold.

**What it did.** The tune kept full speed, but the two calls made during the hold took effect only when it ended, both at once. The review had 6 falls, note 2 "broken by a turn", note 3 "ran short for 0.3 s" and a score of 77. Nothing says that time was missed.

The same thing shows in the whole tune of `--seed 0`:
- **`p` doesn't stop it.** Press Enter and `f`, stop reading the terminal after 1 s, press `p` at 9 s, and read again at 17 s. It's paused at "13 m →" with two notes graded. On a terminal that keeps up, it's "21 m →" and one.
- **A whole tune can go by.** With the output held from 1 s to 45 s, the next thing shown is the review, with all six notes lost.
- **A slow line skips.** The game writes about 5,800 bytes a second. Press Enter and `f`, and read only 3,000 a second. The gauge jumps from 22 m to 17 m and from 12 m to 7 m, 5 seconds each time, and the tune doesn't slow down.

The test "a terminal that can't keep up slows the tune down, and skips nothing" passes all the same.

### For the owner to decide
**`b` gives no run-up to a turn that follows a graded note.** This adds to the last review's question. The ticket wants `b` for fluffed turns, but a turn begins as a note ends, which is where `b` stops. In Barn practice #0, phrase 1, follow the hints and press `b` at 8 s. It goes back 1.25 s, to 6.75 s, and forgets the correct "slower" made then. That hint is lit already, and a pause takes no calls, so the player has to press `p` and ↓ within a quarter of a second. In 500 tunes, with `b` half a second after each of the 2,349 turns that follow a practice's first note, it stopped early every time, and always with a call due at once.

### What was tried
- **Playing from the screen:** a script that sees only the built program's screen, and makes each call when its hint lights up, scored 100 in two whole tunes and a half-speed practice.
- **Uneven timing:** 30,000 playings of seeds 500000 to 500999 at every level, with each call somewhere in the quarter second that its hint is lit. All scored 100, and nobody fell. In 254, at the last two levels, the bow ran short between notes or after the last one.
- **The crew and the tone, which the last review didn't judge:** 200,000 runs of 20 s of random calls. No turn kept a clean tone unbroken, even in a pileup. Nobody fell more than 0.9 s after a reversal, and no run had just one fall, which would print "1 falls".
- **Odd terminals:** sizes from 0 by 0 to 2000 by 1000, `TERM` of dumb, vt100, linux or nothing, the C locale, `NO_COLOR`, Ctrl-S, and SIGSTOP, during which the tune does wait.
- **Odd keys:** the arrows' other encoding, an arrow split across two reads, a paste, mouse reports, function keys, broken UTF-8, and keys for several screens in one read.

### Noticed
- While the old fiddler plays, `h` changes nothing on the screen, but it does switch the hints for the player's next turn.
- With Caps Lock on, no letter key works, including `p` and `q`.
