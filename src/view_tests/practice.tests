// Practicing a phrase: how it starts, its review, and half speed.
import ../bowings { at, down }
import ../order { Order }
import ./player { Player, Screen, opening_calls }

test "the menu, a pause and any review offer the phrases, and a digit starts one" {
  var player = Player.at(each(Screen.all.filter(screen => screen.stage is not :playing)))
  before = player.screen()
  expect before.contains("1-2 practice a phrase") and before.contains("q quit")

  player.press("03459")
  expect player.screen() == before

  number = each(1, 2)
  player.press("{number}")
  expect player.state == Player.in_phrase(number).state
}

test "a digit does nothing while the music runs" {
  var player = Player.at_title(seed: 0)
  player.press(each("\r", "w", "1", "2"), ticks: 10)
  before = copy player.state
  player.press("12")
  expect player.state == before
}

test "a phrase starts as the old fiddler has it, and following its hints is flawless" {
  var player = Player.at_title(seed: 0)
  player.press("3")
  expect player.state.stage == :title

  player.press("2")
  expect player.heading() == "Practicing phrase 2 Barn practice #0 0/3 score 0"
  expect player.order() == Order { pace: 2 } and player.screen().contains(" 11 m →")
  expect player.long_note() == "long note: mf 8/12m"
  expect player.hints()[..5]
    == [at(60, :slower), at(75, :reverse), at(90, :faster), at(105, :faster), at(185, :slower)]
  expect player.hints()[5..]
    == [at(245, :slower), at(260, :reverse), at(275, :faster), at(290, :faster)]

  player.finish_with_hints()
  expect player.heading() == "Practicing phrase 2 Barn practice #0 3/3 score 100"
  expect player.screen().contains("nobody fell") and player.screen().contains("enter whole tune")
  expect player.entries() == [
    "4 mf sweet needs 6/9 m had 21 m used 9 m",
    "old fiddler had 21 m used 9 m",
    "5 mp sweet needs 4 m had 10 m used 4 m",
    "old fiddler had 10 m used 4 m",
    "6 mf sweet needs 8/12 m had 20 m used 12 m",
    "old fiddler had 20 m used 12 m",
  ]

  player.press("\r")
  expect player.heading().ends_with("Barn practice #0 0/6 score 0")
  expect player.state.stage == :playing and player.state.performance.now() == 0
}

test "a practice's pause leads to the phrase afresh, or to a menu that plays the whole tune" {
  var player = Player.in_phrase(2)
  player.press("f", ticks: 10)
  player.press("pa")
  expect player.state == Player.in_phrase(2).state

  player.press("pm" + each("\r", "w"))
  expect player.heading().ends_with("Barn practice #0 0/6 score 0")
}

test "a practice that misses the turn has no hair for its long note" {
  var player = Player.in_phrase(2)
  player.finish_with_calls(player.hints()[..5] + [at(290, :faster)])
  expect player.heading().ends_with("score 66")
  expect player.entries() == [
    "4 mf sweet needs 6/9 m had 21 m used 9 m",
    "old fiddler had 21 m used 9 m",
    "5 mp sweet needs 4 m had 10 m used 4 m",
    "old fiddler had 10 m used 4 m",
    "6 mf lost ran short for 4.0 s needs 8/12 m had 0 m used 0 m",
    "old fiddler had 20 m used 12 m",
  ]
}

test "running short before a practice's first note is charted, and costs nothing" {
  var player = Player.in_phrase(2)
  player.finish_with_calls(
    [at(0, :faster), at(0, :faster), at(60, :slower), at(60, :slower)] + player.hints()
  )
  expect player.heading().ends_with("3/3 score 100")
    and player.screen().contains("No note ran short")
  expect player.entries().filter(line => not line.starts_with("old")) == [
    "4 mf sweet needs 6/9 m had 25 m used 9 m",
    "5 mp sweet needs 4 m had 14 m used 4 m",
    "6 mf sweet needs 8/12 m had 16 m used 12 m",
  ]

  lines = player.screen().lines()
  expect lines[2].contains("×") and lines[2].char_count() <= (lines[12].find('4') else 0)
}

test "a practice that ends in a pileup starts again with nobody down" {
  var player = Player.in_phrase(2)
  (fresh, opening) = (copy player.state, player.screen())
  player.finish_with_calls([at(0, :reverse)])
  expect player.heading().ends_with("score 22") and player.screen().contains("there were 6 falls")

  entries = player.entries()
  expect entries[0] == "4 mf rough too soft needs 6/9 m had 9 m used 6 m"
  expect entries[2].starts_with("5 mp rough ran short") and entries[2].ends_with("had 1 m used 1 m")
  expect entries[4].starts_with("6 mf lost ran short")

  player.press("a")
  expect player.state == fresh and player.screen() == opening
}

test "a note that's broken by a turn has used its hair both ways" {
  var player = Player.in_phrase(1)
  player.finish_with_calls(opening_calls + [at(360, :slower), at(380, :reverse), at(380, :faster)])
  expect player.heading().ends_with("score 77")
  expect player.entries()[4..] == [
    "3 mp rough broken by a turn needs 18 m had 23 m used 16 m",
    "old fiddler had 23 m used 18 m",
  ]

  player.press("a", ticks: 284)
  expect player.long_note() == "long note: mp 18m"
  player.press("", ticks: 1)
  expect player.long_note() == ""
}

test "a pileup in the long note is marked over that note, at the bow's height" {
  var player = Player.in_phrase(1)
  player.finish_with_calls(opening_calls + [at(360, :reverse)])
  expect player.heading().ends_with("score 77") and player.screen().contains("there were 6 falls")

  lines = player.screen().lines()
  expect player.chart().count("@") == 1 and lines[6].char_list()[61] == '@'
  expect lines[12][..62].trim().replace("-", "").ends_with("3") and lines[12][61] == '-'
}

test "a practice's review suggests nothing" {
  var player = Player.in_phrase(2)
  player.wait_for_end()
  expect player.screen().lines()[14].trim() == "1-2 practice a phrase"
}

test "t switches half speed on and off, in a practice or in its pause" {
  (keys, ticks) = each(("t", 10), ("tt", 20), ("ptp", 10), ("tptp", 20))
  var player = Player.in_phrase(1)
  player.press(keys + "pp", ticks: 20)
  expect player.state.performance.now() == ticks
  expect player.screen().contains("half speed") == (ticks == 10)
}

test "at half speed, every time and speed that's shown is still the tune's" {
  var full = Player.in_phrase(2), half = Player.in_phrase(2)
  half.press("tpp")
  full.press("", ticks: 30)
  half.press("", ticks: 60)
  expect half.screen().lines()[1..] == full.screen().lines()[1..]
  expect half.screen().contains("lasts") and half.screen().ends_with("t tempo  p pause  q quit")
}

test "half speed slows only the clock, and only in practices" {
  set_time_limit(120s)
  var player = Player.at_title(seed: 4242)
  player.press(down.repeat(4) + "5")
  expect player.order() == Order { pace: 4, direction: :left, is_pressing: true }
  expect player.screen().contains(" 20 m ←") and not player.screen().contains("half speed")

  (keys, slowness) = each(("", 1), ("t", 2))
  player.press(keys)
  expect player.screen().contains("half speed") == (slowness == 2)

  // A pause starts the clock afresh, so the first tick is as long as the rest.
  player.press("pp")
  expect player.finish_with_hints_by_the_clock(slowness) == 28s * slowness
  expect player.heading().ends_with("3/3 score 100")

  entries = player.entries()
  for index, hair in ["had 24 m used 6 m", "had 17 m used 12 m", "had 27 m used 24 m"] {
    expect entries[2 * index].starts_with("{13 + index} ") and entries[2 * index].ends_with(hair)
  }

  player.press("w")
  expect player.finish_with_hints_by_the_clock(slowness) == 28s * slowness
  player.press("5")
  while player.state.stage is :playing { player.state.tick() }

  player.press("\rt")
  expect not player.screen().contains("half speed")
  expect player.finish_with_hints_by_the_clock(1) == 109s

  player.press("t5")
  expect player.screen().contains("half speed") == (slowness == 2)
  expect player.finish_with_hints_by_the_clock(slowness) == 28s * slowness
}
