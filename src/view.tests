import ./order { Order }

const up = "\x1b[A"
const down = "\x1b[B"
const right = "\x1b[C"
const left = "\x1b[D"

// A player at a screen with no terminal.
type Player { state: Game, session: ui.Session }

fn Player.new() -> Player {
  var player = Player { state: Game.new(1), session: ui.Session.new((80, 24)) }
  _ = player.screen()
  player
}

fn Player.screen(edit self) -> Text {
  edit state = @state
  @session.render((edit provider) => with ui.View = edit provider { show(edit state) }).text()
}

// Types the keys, and then waits for that many ticks.
fn Player.press(edit self, keys: Str, ticks: Int = 0) {
  @session.send_keys(keys)
  _ = @screen()
  for _ in 0..ticks {
    @session.advance(tick_time)
    _ = @screen()
  }
}

fn Player.order(self) -> Order { @state.performance.fiddle.crew.order }

test "arrows and letters make the same calls" {
  var player = Player.new()
  player.press(each(up + up + up + down + " " + left, "fffs r"))
  expect player.order() == Order { pace: 2, direction: :left, is_pressing: true }
}

test "an arrow that points the way the crew is going does nothing" {
  var player = Player.new()
  player.press(right + left + left)
  expect player.order().direction == :left
}

test "a call is shouted for a second" {
  var player = Player.new()
  player.press(" ")
  expect player.screen().contains("Press!")
  player.press(" ", ticks: 20)
  expect player.screen().contains("Ease off!")
  player.press("", ticks: 1)
  expect not player.screen().contains("Ease off!")
}

test "all forty carry the bow from one end to the other" {
  var player = Player.new()
  heads = "o".repeat(40)
  expect player.screen().lines()[15].starts_with(heads)

  player.press("ffff", ticks: 170)
  expect player.screen().lines()[15].char_list()[39..79] == heads.char_list()
  expect player.screen().contains("Out of hair!")
}

test "a sudden reversal leaves a heap" {
  var player = Player.new()
  player.press("ffff", ticks: 60)
  player.press("r", ticks: 30)
  expect player.screen().contains("Pileup! 21 down") and player.screen().count("@") == 21
}

test "the chart shows the order at once, and the gauges show what the bow really does" {
  var player = Player.new()
  player.press("ff ")
  for text in ["[mf]", "tone silent", "30 m →"] { expect player.screen().contains(text) }

  player.press("", ticks: 50)
  for text in ["tone mf", "26 m →", "lasts 12.8 s"] { expect player.screen().contains(text) }
}

test "the tone gauge compares the tone with the note that's sounding" {
  var player = Player.new()
  first = player.state.tune.notes[0]
  expect first.dynamic == :mp

  (keys, remark) = each(("f", "p  too soft"), ("ff", "mp  just right"), ("fff", "mf  too loud"))
  player.press(keys, ticks: first.start + 1)
  expect player.screen().contains(remark)
}

// Types the tune's own bowing, and waits for the end.
fn Player.perform(edit self) {
  for cue in copy @state.tune.bowing {
    @press("", ticks: cue.tick - @state.performance.now())
    @press(match cue.call {
      :faster => up
      :slower => down
      :press => " "
      :reverse => "r"
    })
  }

  @wait_for_end()
}

fn Player.wait_for_end(edit self) {
  @press("", ticks: @state.performance.duration() - @state.performance.now())
}

test "typing the tune's bowing earns a full score and the next level" {
  var player = Player.new()
  player.perform()
  for text in ["score 100", "The whole valley weeps", "next level"] {
    expect player.screen().contains(text)
  }

  player.press("\r")
  expect player.screen().contains("Market day #2") and player.state.stage == :playing
}

test "a poor score earns another tune at the same level, or the same tune again" {
  var player = Player.new()
  player.wait_for_end()
  expect player.screen().contains("The cows have left")

  (key, heading) = each(("\r", "Barn practice #2"), ("a", "Barn practice #1"))
  player.press(key)
  expect player.screen().contains(heading) and player.state.performance.now() == 0
}

test "calls that come after the end leave the review as it is" {
  var player = Player.new()
  player.wait_for_end()
  before = player.screen()
  player.press("fs r" + up + down + left + right, ticks: 5)
  expect player.screen() == before
}
