// Backing a practice up with b, where that stops, and where it does nothing.
import ../bowings { at, down }
import ../order { Order }
import ./player { Player, Screen, opening_calls }

test "b goes back no further than the start, and forgets a call at that very moment" {
  var player = Player.in_phrase(2)
  player.press("r", ticks: 40)
  expect player.screen().contains("Pileup! 6 down")

  player.press("b")
  expect player.is_paused_at(0, "11 m →") and player.order() == Order { pace: 2 }
  expect not player.screen().contains("Pileup!")

  (state, screen) = (copy player.state, player.screen())
  player.press("b", ticks: 10)
  expect player.state == state and player.screen() == screen

  player.press("p")
  player.finish_with_hints()
  expect player.heading().ends_with("3/3 score 100") and player.screen().contains("nobody fell")
  expect not player.chart().contains("@")
}

test "whoever was down at the moment gone back to is down again, for as long" {
  var player = Player.in_phrase(2)
  player.press("r", ticks: 80)
  expect player.screen().contains("Pileup! 4 down")

  player.press("b")
  expect player.is_paused_at(20, "18 m ←") and player.screen().contains("Pileup! 6 down")

  player.press("p")
  player.wait_for_end()
  expect player.heading().ends_with("score 22") and player.screen().contains("there were 6 falls")

  var straight = Player.in_phrase(2)
  straight.finish_with_calls([at(0, :reverse)])
  expect player.state == straight.state
}

test "b goes back from a pause too" {
  var player = Player.in_phrase(2)
  player.make_calls(player.hints()[..4])
  player.wait_until(120)
  expect player.order().pace == 3

  player.press("pb")
  expect player.is_paused_at(60, "5 m →") and player.order() == Order { pace: 2 }
}

test "b takes back a pileup in the long note, by the tune's seconds at either speed" {
  (keys, is_half_speed) = each(("", false), ("tpp", true))
  var player = Player.in_phrase(1)
  player.press(keys)
  player.make_calls(opening_calls + [at(360, :reverse)])
  player.wait_until(400)
  expect player.screen().contains("Pileup!")

  player.press("b")
  expect player.is_paused_at(340, "17 m →") and not player.screen().contains("Pileup!")
  expect player.screen().contains("half speed") == is_half_speed

  player.press("p")
  player.wait_for_end()
  expect player.heading().ends_with("3/3 score 100") and player.screen().contains("nobody fell")
  expect player.entries()[4] == "3 mp sweet needs 18 m had 23 m used 18 m"
}

test "each b goes back again, and the review has nothing of the running short" {
  var player = Player.in_phrase(1)
  player.make_calls(opening_calls + [at(340, :faster), at(340, :faster)])
  player.wait_until(440)
  expect player.screen().contains("Out of hair!")

  for (tick, pace, gauge, long_note) in [
    (380, 4, "10 m →", ""),
    (320, 2, "19 m →", ""),
    (260, 1, "25 m →", "long note: mp 18m"),
  ] {
    player.press("b")
    expect player.is_paused_at(tick, gauge) and player.order() == Order { pace }
    expect player.long_note() == long_note
  }

  player.press("p")
  player.finish_with_calls([at(265, :faster)])
  expect player.heading().ends_with("3/3 score 100") and not player.chart().contains("×")
}

test "b shows just the screen that a pause at that moment did" {
  // The first is within a second of the reversal, so that its shout is back too.
  moment = each(30, 45, 80)
  var player = Player.in_phrase(2)
  player.make_calls([at(0, :press), at(20, :reverse)])
  player.wait_until(moment)
  player.press("p")
  before = player.frame().runs()

  player.press("pff r", ticks: 60)
  player.press("sb")
  expect player.frame().runs() == before
}

test "a note that's under way is graded without the time that was taken back" {
  var player = Player.in_phrase(1), flawless = Player.in_phrase(1)
  player.make_calls(opening_calls + [at(430, :reverse)])
  player.wait_until(464)
  player.press("bp")
  player.wait_for_end()

  flawless.finish_with_calls(opening_calls)
  expect player.screen() == flawless.screen() and player.heading().ends_with("3/3 score 100")
}

test "half speed and the hints stay as they were last set" {
  var player = Player.in_phrase(2)
  player.press("", ticks: 40)
  (keys, is_half_speed, has_hints) =
    each(("", false, true), ("t", true, true), ("h", false, false), ("hpt", true, false))
  player.press(keys + "b")
  expect player.elapsed() == 0 and player.screen().contains("half speed") == is_half_speed
  expect player.screen().lines()[9].contains("↑") == has_hints

  player.press("p", ticks: 20)
  expect player.elapsed() == if is_half_speed { 10 } else { 20 }
}

test "the pause of the player's own practice names b, and its keys still fit" {
  var player = Player.at_title()
  player.press(down.repeat(4) + "5" + each("p", "b", "tb"))
  expect player.screen().lines()[23]
    == " p carry on  b back up  a again  t tempo  1-5 practice a phrase  m menu  q quit"
}

test "b stops at the end of a graded note, whose grade stands" {
  // The first note is played too softly, and ends at tick 135.
  var player = Player.in_phrase(1)
  player.make_calls([at(40, :faster), at(135, :faster)])
  player.wait_until(155)
  graded = copy player.state.performance.verdicts
  expect player.heading().ends_with("1/3 score 11")

  player.press(each("b", "bb", "bpb"))
  expect player.is_paused_at(135, "25 m →") and player.order() == Order { pace: 1 }
  expect player.heading().ends_with("1/3 score 11")

  player.press("p")
  player.wait_for_end()
  expect player.state.performance.verdicts[..1] == graded
}

const stop_words = "b can't go back past a graded note"

test "the pause says why b has stopped at a graded note" {
  var player = Player.in_phrase(1)
  player.make_calls(opening_calls + [at(340, :faster), at(340, :faster)])
  player.wait_until(472)
  player.press("b")
  expect player.is_paused_at(465, "0 m →") and player.heading().contains("3/3")
  expect player.screen().lines()[18].trim() == "Paused  {stop_words}"

  (state, screen) = (copy player.state, player.screen())
  player.press("b")
  expect player.state == state and player.screen() == screen

  player.press("p")
  expect not player.screen().contains(stop_words)
}

test "a pause that no graded note stops b at doesn't say so" {
  (opening, calls, ticks, key, paused_at) = each(
    ("1", opening_calls + [at(340, :faster), at(340, :faster)], 440, "b", 380),
    ("2", [], 40, "b", 0),
    ("\r", [], 135, "p", 135),
  )
  var player = Player.at_title(seed: 0)
  player.press(opening)
  player.make_calls(calls)
  player.wait_until(ticks)
  player.press(key)
  expect player.state.stage == :paused and player.elapsed() == paused_at
  expect not player.screen().contains(stop_words)
}

test "only the player's own practice says so, when it's paused just as one of its notes ends" {
  screen = each(Screen.tune, :watched_tune, :practice, :watched_phrase)
  var player = Player.at(screen, ticks: 0)
  ends = if screen is :practice { player.state.performance.notes.map(note => note.end) } else { [] }
  while player.state.stage is :playing {
    expect not player.screen().contains(stop_words)
    player.press("p")
    expect player.screen().contains(stop_words) == ends.has(player.state.performance.now())
    player.press("p", ticks: 1)
  }

  expect not player.screen().contains(stop_words)
}

test "b doesn't pause a whole tune or back it up" {
  var player = Player.in_whole_tune(seed: 0)
  player.make_calls(opening_calls[..2])
  player.wait_until(100)
  before = copy player.state
  player.press("b")
  expect player.state == before and not player.screen().contains("b back")

  player.press("", ticks: 1)
  expect player.elapsed() == 101
}

test "b does nothing outside the player's own practice, and isn't named there" {
  elsewhere = Screen.all.filter(screen => screen is not :practice | :practice_pause)

  // This is long enough that there would be a full 3 seconds to take back.
  var player = Player.at(each(elsewhere), ticks: 100)
  (state, screen) = (copy player.state, player.screen())
  expect not screen.contains("b back")

  player.press("b")
  expect player.state == state and player.screen() == screen
}
