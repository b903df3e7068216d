// A player at a screen with no terminal, for the tests in this folder and in view.tests.
// Every tick here counts from the start of what's being played, even in a practice.
import extra/term_ui as ui
import extra/tui { Frame }
import ../bowings { at, key_for }
import ../game { Game, Stage }
import ../order { Cue, Order }
import ../view

pub data Player { state: Game, session: ui.Session }

// The first six calls of Barn practice #0, which lead up to its first long note.
pub const opening_calls: List<Cue> = [
  at(40, :faster),
  at(55, :faster),
  at(135, :slower),
  at(150, :reverse),
  at(250, :reverse),
  at(265, :faster),
]

// Where a player begins.

pub fn Player.at_title(seed: Int = 1) -> Player {
  Player { state: Game.new(seed), session: ui.Session.new((80, 24)) }
}

// At the start of that seed's Barn practice.
pub fn Player.in_whole_tune(seed: Int = 1) -> Player {
  var player = Player.at_title(seed)
  player.press("\r")
  player
}

// At the start of that phrase of Barn practice #0.
pub fn Player.in_phrase(number: Int) -> Player {
  var player = Player.at_title(seed: 0)
  player.press("{number}")
  expect player.state.piece == :phrase(number)
  player
}

// Every kind of screen, by what leads to it from the menu of Barn practice #0.
pub table Screen       | stage: Stage | keys: Str | waits: Bool | more_keys: Str {
  menu                 | :title       | ""        | false       | ""
  menu_after_practice  | :title       | "2"       | false       | "pm"
  menu_after_watching  | :title       | "w"       | true        | ""
  tune                 | :playing     | "\rff"    | false       | ""
  tune_pause           | :paused      | "\rff"    | false       | "p"
  tune_review          | :review      | "\r"      | true        | ""
  watched_tune         | :playing     | "w"       | false       | ""
  watched_tune_pause   | :paused      | "w"       | false       | "p"
  practice             | :playing     | "2"       | false       | ""
  practice_pause       | :paused      | "2"       | false       | "p"
  practice_review      | :review      | "2"       | true        | ""
  watched_phrase       | :playing     | "2"       | true        | "w"
  watched_phrase_pause | :paused      | "2"       | true        | "wp"
}

// That many ticks go by after the first keys, and again after each of the others.
pub fn Player.at(screen: Screen, ticks: Int = 5) -> Player {
  var player = Player.at_title(seed: 0)
  player.press(screen.keys, ticks)
  while screen.waits and player.state.stage is :playing { player.state.tick() }
  _ = player.screen()
  for key in screen.more_keys.chars { player.press("{key}", ticks) }
  expect player.state.stage == screen.stage
  player
}

// What a player does.

// Types the keys, and then waits for as long as that many ticks take at full speed.
pub fn Player.press(edit self, keys: Str, ticks: Int = 0) {
  @session.send_keys(keys)
  _ = @screen()
  for _ in 0..ticks {
    @session.advance(50ms)
    _ = @screen()
  }
}

pub fn Player.wait_until(edit self, tick: Int) {
  @press("", ticks: (tick - @elapsed()) * if @state.is_half_speed() { 2 } else { 1 })
}

pub fn Player.wait_for_end(edit self) {
  @wait_until(@state.performance.duration() - @state.performance.start)
}

// Types each call at its tick, and stops at the last of them.
pub fn Player.make_calls(edit self, calls: [Cue]) {
  for cue in calls {
    @wait_until(cue.tick)
    @press(key_for(cue.call, :arrows))
  }
}

pub fn Player.finish_with_calls(edit self, calls: [Cue]) {
  @make_calls(calls)
  @wait_for_end()
}

pub fn Player.finish_with_hints(edit self) { @finish_with_calls(@hints()) }

// Types the hints by the clock, which takes `slowness` times as long over each tick. Returns how
// long the music ran.
pub fn Player.finish_with_hints_by_the_clock(edit self, slowness: Int) -> Duration {
  hints = @hints()
  var beats = 0
  while @state.stage is :playing {
    for cue in hints {
      if cue.tick * slowness == beats { @press(key_for(cue.call, :arrows)) }
    }

    @press("", ticks: 1)
    beats += 1
  }

  50ms * beats
}

// What the game's state says.

pub fn Player.elapsed(self) -> Int { @state.performance.now() - @state.performance.start }

pub fn Player.order(self) -> Order { @state.performance.fiddle.crew.order }

// The tune's own calls for what's being played.
pub fn Player.hints(self) -> List<Cue> {
  played = @state.performance
  due = @state.tune.bowing.filter(cue => played.start <= cue.tick < played.duration())
  due.map(cue => at(cue.tick - played.start, cue.call))
}

// What a player sees.

pub fn Player.frame(edit self) -> Frame {
  edit state = @state
  @session.render((edit provider) => with ui.View = edit provider {
    view.show(edit state, is_stalled: false)
  })
}

pub fn Player.screen(edit self) -> Text { @frame().text() }

pub fn Player.heading(edit self) -> Text { @screen().lines()[0].words().list().join(" ") }

pub fn Player.has_hints(edit self) -> Bool { not @screen().lines()[9].is_blank() }

pub fn Player.long_note(edit self) -> Text { Text(@screen().lines()[22].trim()) }

pub fn Player.is_paused_at(edit self, tick: Int, gauge: Str) -> Bool {
  screen = @screen()
  @elapsed() == tick and screen.contains("Paused") and screen.contains(" {gauge}")
}

// The review's chart, with the rows above and below it that mark running short.
pub fn Player.chart(edit self) -> Text { @screen().lines()[2..12].join("\n") }

// The review's list, with single spaces between its words.
pub fn Player.entries(edit self) -> List<Text> {
  lines = @screen().lines()[15..23].map(line => line.words().list().join(" "))
  lines.filter(line => not line.is_empty())
}
