# Forty Villagers, One Bow

A game for the terminal. The village fiddle is as long as a barn, and forty people carry its 30 m bow. You call the pace, and budget the bow so that long notes never run out of hair.

```
                    f            p 3m            mp 4m           mf 22/33m
                    │                                            ▄▄▄▄▄▄▄▄▄▄▄▄▄▄▄
  ▄██▄▄▄▄▄▄▄▄▄▄▄▄▄▄▄▄▄▄▄▄                                        ███████████████
▀████████████████████████        ▀▀▀▀▀▀▀▀▀▀▀▀
   ▀▀████████████████████                        ████████
↑●↑                 ┴    ○↓↓  →              ←↑          ↓  →↑●
                                      o╥o
                                 ╭─────║─────╮
                                 ╰─╮ ∫ ║ ∫ ╭─╯
              ┏━━━━━━━━━━━━━━━━━━━━━━━━━━━━━━━━━━━━━━┓
              ┄┄┄┄┄┄┄┄┄┄┄┄┄┄┄┄┄┄┄┄┄┄┄┄┄╬══════════════
              ●●●●●●●●●●●●●●●●●●●●●●●●●●●●●●●●●●●●●●●●
              Λ\\Λ\\Λ\\Λ\\Λ\\Λ\\Λ\\Λ\\Λ\\Λ\\Λ\\Λ\\Λ\\Λ
                                ╰──────▀──────╯
```

## Running it
It needs a UTF-8 terminal of at least 80 by 24. It makes no sound and saves nothing.

    stet build
    tmp/main            # a random tune
    tmp/main --seed 2   # the tune numbered #2 at each of the five levels

## Playing
| Key | Call |
|-|-|
| ↑ or f | Faster |
| ↓ or s | Slower |
| Space | Press, or ease off again |
| ← → or r | Reverse |

`h` shows or hides the hints, `p` pauses and `q` quits. On the menu or in a review, `w` lets you watch the old fiddler call the tune.

Notes approach the line from the right, and a thicker note is louder. Each is labeled with its loudness and the hair that it takes. Make the ribbon match it:

| | 1 m/s (a stroll) | 2 m/s | 3 m/s | 4 m/s |
|-|-|-|-|-|
| Light | p | mp | mf | whistle `~` |
| Pressed | scrape `▚` | mf | f | ff |

The villagers take up to half a second to hear you, so call early, and get them down to a stroll before you reverse. After the tune, the review charts the bow's journey, with `×` where it ran short and `@` at each pileup.

## What's proved
- The bow never travels beyond either end. It keeps up with the crew unless it's at an end.
- The tone comes from how far the bow really moved and from the crew's weight on it. A still bow is silent, full weight scrapes at a stroll, and more speed or weight never makes a clean tone softer. Adding up the crew's weight and speed is only tested.
- A note is graded exactly when it ends, from its own ticks, and its grade never changes. A note that's held right throughout is sweet, and one with no clean tone is lost. The grades in between are only tested.
- A note's verdict is "ran short" exactly when the bow ran short during it. Drawing that in the review is only tested.
- A collision needs someone who's going the wrong way faster than a stroll. That this takes a sudden reversal is only tested.

## What's checked as it runs
Before any tune is offered, a fresh crew plays its bowing through, and has to get every note sweet with no pileup and no running short. It's proved that no tune skips this check. That the composer always finds such a tune, and that a player who's a tenth of a second out can still play it, are only tested.

The screens, the keys, the score and the levels are only tested.
