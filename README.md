# Forty Villagers, One Bow

This is a game for the terminal. The village fiddle is as long as a barn, and forty people carry its 30 m bow. You call out to them as the notes of a tune approach. Loud notes use up the bow quickly, so you have to plan ahead, or a long note will run out of hair.

## Running it
You need Stet to build it, and a UTF-8 terminal of at least 80 by 24. The game makes no sound and saves nothing.

    stet build
    tmp/main

That offers a random tune at each of five levels. Add `--seed 2`, or any number from 0 to 999999, to get the same tunes every time.

## Your first tune
Run `tmp/main --seed 0`. The menu says "The fiddler has chosen The Sexton's Last Lament." Press Enter to play it.

Notes approach the upright line from the right, and under them come hints, which are arrows. Press each arrow key as its hint reaches the `┴` and lights up. The first two are ↑ at 2 seconds and ↑ at 2.75 seconds. At 5.5 seconds, the screen looks like this:

```
 The Sexton's Last Lament  Barn practice #0                        0/6  score 0
                    mp          p 4m                   mp 18m
                    │
                    │
                    │
·······▀▀▀███████████████
                    │           ▄▄▄▄▄▄▄▄▄▄▄▄▄▄▄▄       █████████████████████████
                    │
                    │
      ↑  ↑          ┴    ↓  ←                   →  ↑
                                      o╥o
                                 ╭─────║─────╮
                                 ╰─╮ ∫ ║ ∫ ╭─╯
       ┏━━━━━━━━━━━━━━━━━━━━━━━━━━━━━━━━━━━━━━┓
       ════════════════════════════════╬┄┄┄┄┄┄┄
       oooooooooooooooooooooooooooooooooooooooo
       /Λ//Λ//Λ//Λ//Λ//Λ//Λ//Λ//Λ//Λ//Λ//Λ//Λ//
                                ╰──────▀──────╯

 pace      0 m/s   1 m/s   2 m/s   3 m/s   4 m/s    tone mp  just right
 light    silent     p     [mp]     mf    whistle   hair █████████████░░ 24 m →
 pressed  silent  scrape    mf       f      ff           lasts 12.2 s like this
                                                    long note: mp 18m
 ↑ faster  ↓ slower  space press  ←→ reverse  h hints  p pause  q quit
```

The ribbon to the left of the line is the tone that you have played. Keep following the hints, which go on ↓ ← → ↑ ↓ ← ↑ ↑ ↓ ↓ → ↑ ↑. After about 41 seconds a review appears, and it begins:

```
 The Sexton's Last Lament  Barn practice #0                      6/6  score 100
 The whole valley weeps. No note ran short, and nobody fell.
```

Press Enter for the next level, or `q` to quit. If you would rather watch first, press `w` on the menu, and the old fiddler calls the tune for you.

## Playing
| Key | What it does |
|-|-|
| ↑ or `f` | Calls "faster". |
| ↓ or `s` | Calls "slower". |
| Space | Calls "press", or "ease off" if the crew is pressing. |
| ←, → or `r` | Calls "reverse". |
| `p` or Esc | Pauses, or carries on. |
| `h` | Shows or hides the hints, in your own playing or in a pause of it. |
| `w` | Lets you watch the old fiddler, from the menu or a review. Enter then starts your own turn afresh. |
| `a`, `m` | Start again, or go to the menu, from a pause or a review. |
| `q` | Quits. |

A capital does just what its small letter does.

Notes run from `p`, the softest, to `ff`, the loudest, and a louder note is drawn thicker. Each is labeled with its loudness and the hair that it takes. Choose the pace and the weight that make the ribbon match it:

| | 1 m/s (a stroll) | 2 m/s | 3 m/s | 4 m/s |
|-|-|-|-|-|
| Light | p | mp | mf | whistle `~` |
| Pressed | scrape `▚` | mf | f | ff |

The hair gauge shows what is left toward the end that you called, rounded down to a whole meter. You often have to start saving for a long note before you can see it, so its label waits under the gauge until it begins.

The villagers take up to half a second to hear you, so call early. Slow them to a stroll before you reverse, or they will pile up.

### Grades and the review
A note is graded by its best unbroken stretch of clean tone, in which a loudness that is one step out counts half. It is sweet from 85% of the note, fair from 60% and rough from 30%, and otherwise it is lost. A note that ran short is fair at best.

The review names what went wrong with each note. A note is *split* if its clean tone stops and begins again, and no stretch lasts 85% of it, at whatever loudness. The review blames such a note on what broke it, such as a turn. It also charts the bow's journey, with `×` where the bow ran short and `@` where someone fell.

A score of 60 or more in a whole tune makes the next tune one level harder, up to the last. You can also choose any level on the menu.

## Practicing
A phrase is three notes, and the third is its long note. On the menu, in a pause or in any review, the keys `1` to `5` practice that phrase of the current tune. Unless you scored 100, a whole tune's review suggests the phrase with the fewest points, and the earliest on a tie.

Phrase 1 starts where the tune does. For any other, you take over from the old fiddler 3 seconds before the previous long note ends. The practice lasts until a second after its own long note, and only its three notes are graded.

`t` switches half speed on or off, and it stays that way for later practices. Only the clock slows, so the times and speeds on the screen are still the tune's. Whole tunes always run at full speed.

`b` backs your own practice up by 3 of the tune's seconds, and leaves it paused until you press `p`. It works in a pause too, as often as you like. The time that you took back counts as never played, and your calls from that moment on are forgotten. Half speed and the hints stay as you set them. It stops at the practice's start, and at the end of a note that has been graded, where any pause says "b can't go back past a graded note". So to try part of a note again, back up before that note ends.

A practice's review charts just that stretch of the tune, and shows where the hair went, with the old fiddler's figures under yours:

```
  6 mf lost  ran short for 4.0 s    needs 8/12 m    had 0 m    used 0 m
                                    old fiddler     had 20 m   used 12 m
```

"Needs" is the hair on the note's label. "Had" is the gauge's number as the note began, after any call at that very moment. "Used" is how far the bow traveled during the note, both ways added up, to the nearest meter. In that review, `w` watches just the phrase, and Enter plays the same tune whole, since a practice earns no level and no next tune.

## On a slow connection
If the terminal stops taking output, the tune goes on for at most a quarter of a second of its own time, and then waits. Keys that you press meanwhile count in order, at the moment where it stopped. It carries on when the terminal does, without hurrying or skipping anything.

The game can tell only that its output was taken, and not that it was shown. If the line takes output and shows it late, the tune runs ahead of your screen by as much as the line holds, and your keys count at that later moment. The game writes about 6,000 bytes a second, so a Linux pseudo-terminal that isn't being read holds about 3 seconds of play, and SSH can hold far more.

## What is proved
`stet prove` shows that these hold whatever you call. They are about what the game works out, and stop short of the finished screen.

- The bow never travels beyond either end. It goes at the crew's average speed, and runs short exactly when that would take it past an end.
- The tone comes from the bow's real speed and the crew's weight. A still bow is silent, full weight scrapes at a stroll, and more speed or weight never makes a clean tone softer.
- Nobody falls before your first reversal. If you reverse when nobody is going faster than a stroll, nobody falls until the next one.
- Each note is graded once, when it ends, by the rule above. Its grade never changes.
- A note's fault is "ran short" exactly when the bow ran short during it. Otherwise it is "broken by a turn" exactly when the note is split and the bow moved both ways. A split note is never too soft or too loud.
- The score follows from the grades, and the next level and the suggested phrase follow the rules above.
- The review has a `×` for every moment that the bow ran short, an `@` at the bow's height for every moment that someone fell, and no others. A mark is in a note's columns exactly when it happened during that note.
- The ribbon never hides that the bow ran short or the tone broke, however briefly. Each kind of trouble has its own mark, and a louder tone is always thicker.
- The hair gauge's number, the choice of the coming long note, and the rounding of "had" and "used" are as described above.
- A practice starts with the bow and the crew exactly as the old fiddler has them, and is flawless if you make just the old fiddler's calls on time. No key in it changes the tune or the level.
- Backing up goes back as far as described, changes no grade, and leaves the bow and the crew as if you had only just reached that moment. A whole tune is never backed up.
- Watching earns no review, and doesn't change whether you get hints.
- Once a stall has been noticed, the tune doesn't move on while it lasts.

## What is checked as it runs
Before any tune is offered, a fresh crew plays the old fiddler's calls through, and has to get every note sweet with no pileup and no running short. It is proved that no tune skips this check.

## What is only tested
`stet test --scripts` tries these, and no proof covers them.

- The composer always finds a playable tune, and a player who is a tenth of a second out still does well.
- The tones change at the right speeds and weights, and each villager responds after the right delay. A sudden reversal does cause a pileup, and the fallen get up again.
- A note that didn't run short and wasn't broken by a turn is given the right one of the other faults.
- Each key does what it should, including Enter while you watch. The clock, half speed and the hints are right.
- A stall is noticed in time, no key is lost in it, and the tune carries on afterward.
- Every screen shows your playing, with each thing in its place and nothing over it. That includes the printed grades and score, which note and player each "had" and "used" is from, and a mark's exact column within a note or a gap.
