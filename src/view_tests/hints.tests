// Who gets hints, and what h does.
import ../bowings { down, up }
import ./player { Player, Screen, opening_calls }

test "the early levels begin with hints, and h switches them" {
  (steps, has_hints) = each((0, true), (1, true), (2, false))
  var player = Player.at_title()
  player.press(down.repeat(steps) + "\r")
  expect player.screen().lines()[9].contains("↑") == has_hints
  player.press("h")
  expect player.screen().lines()[9].contains("↑") != has_hints
}

test "a player who has switched the hints off doesn't get them back at the same level" {
  var player = Player.in_whole_tune()
  player.press("h")
  player.wait_for_end()
  player.press("\r")
  expect player.screen().contains("Barn practice #2") and not player.state.shows_hints
}

test "hints that were switched off stay off, until a change of level sets them afresh" {
  (arrows, has_hints) = each((up, false), (down, true), (down + up, true), (down + down, false))
  var player = Player.at_title(seed: 0)
  player.press("\rhpm")
  player.press(arrows + "\r")
  expect player.state.stage == :playing and player.has_hints() == has_hints
}

test "a practice has the hints that are due before it ends, and h switches them" {
  var player = Player.in_phrase(1)
  player.press("", ticks: 465)
  expect player.screen().lines()[9].trim() == "↓  ←"
  player.press("h")
  expect player.screen().lines()[9].is_blank()
}

test "h switches the hints and nothing else, in just the player's own playing and its pauses" {
  screen = each(Screen.all)
  var player = Player.at(screen)
  (state, shown) = (copy player.state, player.screen())
  player.press("h")
  if screen is :tune | :tune_pause | :practice | :practice_pause {
    expect not player.has_hints() and player.state.stage == state.stage
    player.press("h")
  }

  expect player.state == state and player.screen() == shown
}

test "h hides the hints in the pause after b, which stays paused" {
  var player = Player.in_phrase(1)
  player.make_calls(opening_calls[..2])
  player.wait_until(100)
  player.press("bh", ticks: 5)
  expect not player.has_hints() and player.is_paused_at(40, "30 m →")

  player.press("p", ticks: 5)
  expect not player.has_hints() and player.elapsed() == 45
}

test "h does nothing while the old fiddler plays, or in a pause of that" {
  var player = Player.at_title(seed: 0)
  player.press(each("wh\r", "wphp\r"))
  expect player.state.caller == :player and player.has_hints()
}

test "whatever is pressed while watching, the player's hints stay as they were" (
  choices: List<u8>,
) {
  var player = Player.at_title()
  player.press(down.repeat(each(0, 2)))
  had_hints = player.state.shows_hints
  player.press("w")
  for choice in choices {
    if not player.state.is_watching() { break }
    events = player.session.active_events()
    player.session.send_event(events[choice % events.size])
    player.press("", ticks: 1)
    expect player.state.shows_hints == had_hints
  }
}
