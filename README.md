# Forty Villagers, One Bow

A game for the terminal. The village fiddle is as long as a barn, and forty people carry its 30 m bow. You call the pace, and budget the bow so that long notes never run out of hair.

```
                    f            p 3m            mp 4m           mf 22/33m
                    │                                            ▄▄▄▄▄▄▄▄▄▄▄▄▄▄▄
  ▄██▄▄▄▄▄▄▄▄▄▄▄▄▄▄▄▄▄▄▄▄                                        ███████████████
▀████████████████████████        ▀▀▀▀▀▀▀▀▀▀▀▀
   ▀▀████████████████████                        ████████
↑●↑                 ┴    ○↓↓  →              ←↑          ↓  →↑●
                                      o╥o
                                 ╭─────║─────╮
                                 ╰─╮ ∫ ║ ∫ ╭─╯
              ┏━━━━━━━━━━━━━━━━━━━━━━━━━━━━━━━━━━━━━━┓
              ┄┄┄┄┄┄┄┄┄┄┄┄┄┄┄┄┄┄┄┄┄┄┄┄┄╬══════════════
              ●●●●●●●●●●●●●●●●●●●●●●●●●●●●●●●●●●●●●●●●
              Λ\\Λ\\Λ\\Λ\\Λ\\Λ\\Λ\\Λ\\Λ\\Λ\\Λ\\Λ\\Λ\\Λ
                                ╰──────▀──────╯
```

## Running it
It needs a UTF-8 terminal of at least 80 by 24. It makes no sound and saves nothing.

    stet build
    tmp/main            # a random tune
    tmp/main --seed 2   # the tune numbered #2 at each of the five levels

If the terminal stops taking output, the tune goes on for at most a quarter of a second of its own time, and then waits. Keys that you press meanwhile count in order, at the moment where it stopped. It carries on by itself when the terminal does, and doesn't hurry to catch up, so on a terminal that can't keep up it slows down and skips nothing.

The game can only tell that its output was taken, and not that it was shown. If the line takes output and shows it late, the tune runs ahead of your screen by as much as the line holds, and your keys count at that later moment. The game writes about 6,000 bytes a second, so a Linux pseudo-terminal that isn't being read holds about 3 seconds of play, and SSH can hold far more.

## Playing
| Key | Call |
|-|-|
| ↑ or f | Faster |
| ↓ or s | Slower |
| Space | Press, or ease off again |
| ← → or r | Reverse |

`p` pauses and `q` quits. `h` shows or hides the hints, in your own playing or in a pause of it. On the menu or in a review, `w` lets you watch the old fiddler call the tune. A capital does just what its small letter does.

Notes approach the line from the right, and a thicker note is louder. Each is labeled with its loudness and the hair that it takes. Make the ribbon match it:

| | 1 m/s (a stroll) | 2 m/s | 3 m/s | 4 m/s |
|-|-|-|-|-|
| Light | p | mp | mf | whistle `~` |
| Pressed | scrape `▚` | mf | f | ff |

The next long note is often still off the screen when you have to start saving for it, so its label waits under the hair gauge until it begins.

The villagers take up to half a second to hear you, so call early, and get them down to a stroll before you reverse. After the tune, the review charts the bow's journey, with `×` where it ran short and `@` at each pileup.

## Practicing
A phrase is three notes, and the third is its long note. On the menu, in a pause or in any review, the keys `1` to `5` practice that phrase of the current tune. A whole tune's review suggests the phrase with the fewest points, the earliest on a tie, unless you scored 100.

Phrase 1 starts where the tune does. Any other starts 3 seconds before the previous long note ends, with the bow, the crew and the standing order as the old fiddler has them then. From there every call is yours, until a second after the phrase's own long note. Only its three notes are graded, and the score is out of their 9 points.

`t` switches half speed on or off, and it stays as you left it for later practices. Only the clock slows, so the times and speeds on the screen are still the tune's. Whole tunes always run at full speed.

`b` backs up 3 of the tune's seconds, in your own practice or in its pause, and leaves it paused until you press `p`. The bow, the crew, the standing order, the ribbon and the gauges are as they were then, and your calls from that moment on are forgotten. The review shows nothing of the time that you took back. Press it as often as you like, at no cost. It stops at the practice's start, and at the end of a note that has been graded, since a grade never changes. A pause at just that moment says "b can't go back past a graded note". To try part of a note again, back up before that note ends. Half speed and the hints stay as you set them, and a whole tune can't be backed up.

A practice's review charts just that stretch of the tune, and shows where the hair went, with the old fiddler's figures under yours:

```
  6 mf lost  ran short for 4.0 s    needs 8/12 m    had 0 m    used 0 m
                                    old fiddler     had 20 m   used 12 m
```

- **Needs** is the hair on the note's label.
- **Had** is the hair gauge's number as the note began, after any call at that very moment.
- **Used** is how far the bow really traveled during the note, both ways added up, to the nearest meter.

There, or in a pause, `a` starts the phrase again. In the review, `w` watches the old fiddler play just that phrase, and Enter while you watch hands it to you. A practice earns no level and no next tune, so Enter in its review plays the same tune whole.

## What's proved
- **The bow** never travels beyond either end. It goes at the crew's average speed, and runs short exactly when that would take it past an end.
- **The tone** that's graded comes from how fast the bow really moves and from the crew's total weight on it. Making a call moves nobody by itself. A still bow is silent, full weight scrapes at a stroll, and more speed or weight never makes a clean tone softer. The exact boundaries between tones, and how quickly each villager responds, are only tested.
- **Grades.** A note is graded when it ends, from just what was played during it, and its grade never changes. What counts is its best unbroken stretch of clean tone, in which a loudness that's one step out counts half. It's sweet from 85% of the note, fair from 60% and rough from 30%, and otherwise lost. A note that ran short is fair at best.
- **Faults.** A note's fault is "ran short" exactly when the bow ran short during it. A note is *split* if its clean tone stops and begins again, and no stretch lasts 85% of it. Unless it ran short, a note is "broken by a turn" exactly when it's split and the bow really moved both ways during it. Any other split note fell silent, scraped or whistled, and is never too soft or too loud. Which of those three is named, and which fault a note that isn't split gets, are only tested.
- **Falls.** Nobody falls before the first reversal. If you reverse when nobody is going faster than a stroll, nobody falls until the next reversal, whatever else you call. That includes a crew that the bow's end has stopped, whatever the standing order. That a sudden reversal does cause a pileup, and how long people stay down, are only tested.
- **The review** has a `×` on its chart for every moment that the bow ran short, and for no other. Each note has columns of its own there, and a `×` in them is always that note's. It has an `@` for every moment that someone fell, in that moment's column and at the height where the bow was, and no other `@`. Which of a note's or a gap's own columns a moment gets is only tested. Every note gets an entry, which says "ran short", "broken by a turn", "too soft" or "too loud" exactly when that's its fault.
- **The ribbon** draws each column from a tone that was played in that quarter of a second, and never hides that the bow ran short or the tone broke, however briefly. Each kind of trouble has its own mark, and a louder tone is always thicker.
- **The hair gauge's number** is the hair that's left toward the end that you called, rounded down to a whole meter.
- **The score** follows from the grades, and is 100 only if every note is sweet. A score of 60 or more in a whole tune makes the next tune one level harder, up to the last, and a lower one doesn't.
- **Watching** to the end earns no review. From the start of watching until your own turn has begun, nothing but choosing another level changes whether you get hints. That taking over with Enter starts afresh, with none of the old fiddler's grades, is only tested.
- **A practice** starts at the moment given above, with the bow, the crew and the order exactly as the old fiddler has them. From there it's played and graded by the same rules as a whole tune, and only its own three notes are graded. If you make just the old fiddler's calls, each on time, every note is sweet, nobody falls and the bow never runs short. Neither starting a practice nor any key in one, its pause or its review changes the tune or the level.
- **Backing up** goes back 3 seconds, or to the practice's start or the end of the latest graded note if that's nearer, and pauses. The calls from that moment on are forgotten, and the earlier ones are kept. The bow, the crew and the order go on exactly as if you had only just reached that moment. No grade changes, and nor do half speed and the hints. Backing up does nothing outside your own practice and its pause, and nothing takes back any of a whole tune, short of starting afresh.
- **A stall.** The tune never moves on while the view is told that the terminal is stalled. Noticing a stall in time, keeping the keys and carrying on afterward are only tested.
- **The suggested phrase** has the fewest points, and is the earliest on a tie. There's none exactly when the score is 100.
- **The coming long note** is the first that hasn't begun, and there's none exactly when they all have.
- **Had and used.** "Had" is the hair that was left toward the end that you'd called, rounded down. "Used" is the travel both ways, to the nearest meter. That each entry takes them from the right note and the right player is only tested.

These proofs stop short of the screen. It's only tested that each screen is given your playing and not the old fiddler's, and that what's worked out above is shown, in the right place and with nothing over it. That includes the grades and the score as they're printed, and how the screen looks after backing up.

## What's checked as it runs
Before any tune is offered, a fresh crew plays its bowing through, and has to get every note sweet with no pileup and no running short. It's proved that no tune skips this check, that the check asks for all three, and that you then get the same notes and the same fresh fiddle. That the composer always finds such a tune, and that a player who's a tenth of a second out can still play it, are only tested.

## What's only tested
Besides what's named above: what each key and call asks for, the clock and half speed, the hints, when a pause says why `b` stops, the rest of the gauges and of the review, the ribbon's colors, the picture of the crew, and the other screens.
