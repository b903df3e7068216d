// A whole tune, from the menu through its pause to its review, and what that leads to.
import ../bowings { at, down, left, right, up }
import ../order { Cue, Order }
import ./player { Player, opening_calls }

test "the title offers each level, and stops at the first and the last" {
  var player = Player.at_title()
  player.press(up)
  expect player.screen().contains(">  Barn practice")
  player.press(down.repeat(9))
  expect player.screen().contains(">  Royal visit")
  player.press(up + "\r")
  expect player.screen().contains("Harvest home #1") and player.state.performance.notes.size == 12
}

test "the menu names the level's tune, and offers each of its phrases" {
  (steps, name, digits) =
    each((0, "The Sexton's Last Lament", "1-2"), (4, "The Sexton's Muddy Air", "1-5"))
  var player = Player.at_title(seed: 0)
  player.press(down.repeat(steps))
  expect player.screen().contains("The fiddler has chosen {name}.")
  expect player.screen().contains("{digits} practice a phrase")
}

test "a pause stops the tune and the calls" {
  var player = Player.in_whole_tune()
  player.press("f", ticks: 10)
  player.press("pfr ", ticks: 10)
  expect player.screen().contains("Paused")
  expect player.state.performance.now() == 10 and player.order() == Order { pace: 1 }

  player.press("p", ticks: 5)
  expect player.state.performance.now() == 15
}

test "a pause and a review both lead to the same tune afresh, or to the menu" {
  var player = Player.in_whole_tune()
  player.press("f", ticks: 10)
  if each(true, false) { player.press("p") } else { player.wait_for_end() }

  (key, text) = each(("a", "Barn practice #1"), ("m", ">  Barn practice"))
  player.press(key)
  expect player.screen().contains(text)
  if key == "a" {
    expect player.state.performance.now() == 0 and player.order() == Order {}
  }
}

test "typing the tune's bowing earns a full score and the next level" {
  var player = Player.in_whole_tune()
  player.finish_with_hints()
  for text in ["score 100", "The whole valley weeps", "next level"] {
    expect player.screen().contains(text)
  }

  player.press("\r")
  expect player.screen().contains("Market day #2") and player.state.stage == :playing
}

test "a tune that misses only its last hint earns the next level, and a phrase to practice" {
  var player = Player.in_whole_tune(seed: 0)
  hints = player.hints()
  expect hints[hints.size - 1] == at(695, :faster)

  player.finish_with_calls(hints[..hints.size - 1])
  lines = player.screen().lines()
  expect player.heading().ends_with("6/6 score 88")
  expect lines[1] == " Hats fly into the air. No note ran short, and nobody fell."
  expect lines[14].contains("Try phrase 2,") and player.entries()[5] == "6 mf rough too soft"
  expect lines[23].starts_with(" enter next level  ")
}

test "a tune that's given up halfway earns only a new tune" {
  var player = Player.in_whole_tune(seed: 0)
  player.finish_with_calls(opening_calls)
  lines = player.screen().lines()
  expect player.heading().ends_with("6/6 score 50")
  expect lines[1] == " A polite cough. 3 notes ran short, and nobody fell."
  expect lines[23].starts_with(" enter new tune  ")
}

test "a poor score earns another tune at the same level, or the same tune again" {
  var player = Player.in_whole_tune()
  player.wait_for_end()
  expect player.screen().contains("The cows have left")

  (key, heading) = each(("\r", "Barn practice #2"), ("a", "Barn practice #1"))
  player.press(key)
  expect player.screen().contains(heading) and player.state.performance.now() == 0
}

test "calls that come after the end leave the review as it is" {
  var player = Player.in_whole_tune()
  player.wait_for_end()
  before = player.screen()
  player.press("fs r" + up + down + left + right, ticks: 5)
  expect player.screen() == before
}

test "the review charts the old fiddler's journey, even if the player never moved" {
  var player = Player.in_whole_tune()
  player.wait_for_end()
  for line in player.screen().lines()[5..11] {
    expect line.char_list().any(glyph => glyph is '⠁'..='⣿')
  }
}

test "a whole tune's review suggests the phrase with the fewest points, the earliest on a tie" {
  var player = Player.in_whole_tune(seed: 0)
  (calls, score, advice) = each(
    (List<Cue>(), 0, "  Try phrase 1, which earned the fewest points."),
    (
      opening_calls + [at(300, :slower), at(320, :reverse), at(320, :faster)],
      38,
      "  Try phrase 2, which earned the fewest points.",
    ),
    (player.hints(), 100, ""),
  )
  player.finish_with_calls(calls)
  expect player.heading().ends_with("score {score}")
  expect player.screen().lines()[14].trim() == "1-2 practice a phrase" + advice
}
