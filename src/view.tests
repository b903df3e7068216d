// What holds on every screen: its size, the timer, capitals and any keys at all.
// view_tests/ has the rest, with a file for each part of the game.
import ./bowings { down }
import ./view_tests/player { Player, Screen }

test "the tune waits while the terminal is too small" {
  var player = Player.in_whole_tune()
  player.press("", ticks: 10)
  player.session.resize(each((79, 24), (80, 23)))
  player.press("", ticks: 10)
  expect player.screen().contains("need more room") and player.state.performance.now() == 10

  player.session.resize((120, 40))
  player.press("", ticks: 5)
  expect player.state.performance.now() == 15
}

test "a larger terminal has the same screen in its middle, and a smaller one asks for room" {
  var player = Player.at_title(seed: 0)
  player.press("\rf", ticks: 40)
  player.press("p")
  usual = player.frame()

  (columns, rows, across, below) = each((100, 30, 10, 3), (81, 25, 0, 0))
  var moved = Frame.new((columns, rows))
  moved.put_frame(across, below, usual)
  player.session.resize((columns, rows))
  expect player.frame().runs() == moved.runs()

  player.session.resize((79, 24))
  expect player.screen().trim() == "Forty villagers need more room: 80 columns by 24 rows."
}

test "a screen of any size can be drawn, and left" (columns: u8, rows: u8) {
  var player = Player.in_whole_tune()
  player.session.resize((Int(columns), Int(rows)))
  player.press("q")
  expect player.session.has_quit()
}

test "a timer that's late plays just one tick, and skips nothing" {
  var player = Player.in_whole_tune()
  for frames in 1..=3 {
    player.session.advance(1s)
    _ = player.screen()
    expect player.state.performance.now() == frames
  }
}

// A stall can only be noticed when there's something to send.
test "the screen changes every quarter of a second, even with the bow still and no hints" {
  var player = Player.at_title(seed: each(0, 4242))
  player.press(down.repeat(each(0..5)) + each("\r", "2"))
  if player.state.shows_hints { player.press("h") }
  while player.state.stage is :playing {
    for _ in 0..4 { player.state.tick() }
    before = player.screen()
    player.state.tick()
    expect player.screen() != before
  }
}

test "a capital does just what its small letter does, on every screen" {
  screen = each(Screen.all)
  for letter in "abcdefghijklmnopqrstuvwxyz".chars {
    var small = Player.at(screen), capital = Player.at(screen)
    small.press("{letter}")
    capital.press("{letter}".upper_ascii())
    expect capital.state == small.state and capital.screen() == small.screen()
    expect capital.session.has_quit() == small.session.has_quit()
  }
}

test "with Caps Lock on, the player can call, pause and quit" {
  var player = Player.at_title(seed: 0)
  player.press("\r", ticks: 10)
  player.press("F", ticks: 30)
  player.press("P")
  expect player.is_paused_at(40, "28 m →")

  player.press("Q")
  expect player.session.has_quit()
}

test "with Caps Lock on, the player can watch, and back a practice up" {
  var player = Player.at_title(seed: 0)
  player.press("W")
  expect player.state.stage == :playing and player.state.is_watching()

  player.press("P1", ticks: 100)
  player.press("B")
  expect player.is_paused_at(40, "30 m →")
}

test "whatever keys are pressed, the notes being graded are the tune's" (steps: List<(u8, u8)>) {
  var player = Player.in_whole_tune()
  for (choice, pause) in steps {
    events = player.session.active_events()
    player.session.send_event(events[choice % events.size])
    _ = player.screen()
    for _ in 0..pause { player.state.tick() }
    _ = player.screen()
    notes = player.state.tune.notes
    graded = if player.state.piece is :phrase(number) {
      notes[3 * number - 3..][..3]
    } else {
      notes[..]
    }

    expect player.state.stage is :title or player.state.performance.notes == graded
  }
}
