// Watching the old fiddler play a tune or a phrase.
import ../bowings { down }
import ../order { Order }
import ../scoring { score_of }
import ./player { Player }

test "a watcher is offered a turn, and hears the old fiddler's calls" {
  var player = Player.at_title(seed: 0)
  player.press("w")
  expect player.screen().lines()[23] == " enter take a turn yourself  p pause  q quit"

  for (tick, shout) in [(140, "“Slower!”"), (155, "“Reverse!”")] {
    player.wait_until(tick)
    expect player.screen().contains(shout)
  }
}

test "the old fiddler's calls are shown, each at the line as it's made, even with hints off" {
  var player = Player.at_title()
  player.press(down.repeat(2) + "w")
  first = player.state.tune.bowing[0]
  player.press("", ticks: first.tick)
  expect not player.state.shows_hints and first.call == :faster
  expect player.screen().lines()[9].char_list().find('↑') == 20
}

test "the old fiddler can't be put off, and earns the player nothing" {
  var player = Player.at_title()
  player.press("w", ticks: 100)
  player.press("ffr ")
  player.wait_for_end()
  expect score_of(player.state.performance) == 100
  expect player.screen().contains(">  Barn practice")
}

test "watching from a review ends at the menu, with the same tune" {
  var player = Player.in_whole_tune()
  player.finish_with_hints()
  player.press("w")
  player.wait_for_end()
  expect player.screen().contains(">  Barn practice") and player.state.tune.seed == 1
}

test "a player who has seen enough starts the tune afresh" {
  var player = Player.at_title()
  player.press("w", ticks: 100)
  player.press("\rf", ticks: 100)
  expect player.state.performance.now() == 100 and player.order() == Order { pace: 1 }
}

test "the old fiddler plays just the phrase, and ends at the menu or hands it back" {
  var player = Player.in_phrase(2)
  player.wait_for_end()
  player.press("wfr", ticks: 409)
  expect player.heading() == "Practicing phrase 2 Barn practice #0 3/3 score 100"
  if each(true, false) {
    player.press("", ticks: 1)
    expect player.screen().contains(">  Barn practice") and player.state.tune.seed == 0
  } else {
    player.press(each("\r", "pa"))
    expect player.state == Player.in_phrase(2).state
  }
}
