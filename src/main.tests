// These tests run the real main on a fake terminal. Time is simulated, so waiting takes no time.
import sockets { FakeSignals }
import system { FakeEnv, FakeLog, FakeStdin, FakeStdout }
import tasks
import unix { FakeTerminal }
import extra/tui
import ./bowings { down, key_for }
import ./order { Call }
import ./tune { Tune }

with Env = FakeEnv.new(),
  Log = FakeLog.new(),
  Signals = FakeSignals.new(),
  Stdin = FakeStdin { input: [], stays_open: true },
  Stdout, Console = FakeStdout.new(),
  Terminal = FakeTerminal.new()

test "q quits, and the terminal is put back" {
  // If the q were lost, the program would rightly keep running.
  run_as_written()
  Stdin.after(1s, "\rf")
  Stdin.after(2s, "q")
  expect main() == 0 and Terminal.mode is :normal
  expect Stdout.out.contains("Faster!")
}

// The screen as it was just before the program gave the terminal back.
fn last_screen() -> Text {
  var screen = tui.Pane.new(Terminal.columns, Terminal.rows, 0)
  _ = screen.push(Stdout.out.cut_bytes("\x1b[?1049l").0)
  screen.frame(0).text()
}

// Types each of the tune's hints from the tick `first` on. That tick begins once `start` has
// passed, and each key comes halfway through its tick, clear of the game's timer.
fn type_hints(played: Tune, first: Size, start: Duration, tick_time: Duration) {
  for cue in played.bowing.filter(cue => cue.tick >= first) {
    Stdin.after(start + tick_time * (cue.tick - first) + tick_time / 2, key_for(cue.call, :letters))
  }
}

test "the longest kind of tune can be played perfectly by typing against the clock" {
  run_as_written()
  Env.arguments = ["--seed", "999999"]
  Stdin.after(1s, down.repeat(4) + "\r")
  type_hints(Tune.compose(:royal, 999_999), first: 0, start: 1s, tick_time: 50ms)
  Stdin.after(3m, "q")
  expect main() == 0
  expect last_screen().contains("The whole valley weeps. No note ran short, and nobody fell.")
}

test "a phrase at half speed can be played perfectly by typing against the clock" {
  run_as_written()
  Env.arguments = ["--seed", "4242"]
  Stdin.after(500ms, down.repeat(4) + "1tp")
  Stdin.after(1s, "5")

  // The practice starts at tick 1620, and takes 56 seconds.
  type_hints(Tune.compose(:royal, 4242), first: 1620, start: 1s, tick_time: 100ms)

  (quitting, is_over) = each((56_950ms, false), (57_050ms, true))
  Stdin.after(quitting, "q")
  expect main() == 0 and last_screen().contains("3/3  score 100")
  expect last_screen().contains("No note ran short, and nobody fell.") == is_over
}

test "a pileup late in the last phrase can be taken back, and the phrase finished perfectly" {
  run_as_written()
  Env.arguments = ["--seed", "4242"]
  Stdin.after(1s, down.repeat(4) + "5")

  // The practice starts at tick 1620, and has had its last hint by the reversal, at 2100.
  type_hints(Tune.compose(:royal, 4242), first: 1620, start: 1s, tick_time: 50ms)
  Stdin.after(25_025ms, "r")
  Stdin.after(27_025ms, "b")
  Stdin.after(40s, "p")

  // It carries on from 23 seconds, of 28.
  (quitting, is_over) = each((44_975ms, false), (45_025ms, true))
  Stdin.after(quitting, "q")
  expect main() == 0 and last_screen().contains("3/3  score 100")
  expect last_screen().contains("No note ran short, and nobody fell.") == is_over
}

test "a seed that's out of range is refused" {
  Env.arguments = ["--seed", each("-1", "1000000", "reel")]
  expect main() == 2
}

test "Ctrl-C isn't a success" {
  run_as_written()
  Stdin.after(1s, "\x03")
  expect main() == 130
}

test "the terminal is put back after SIGTERM" {
  run_as_written()  // If the signal were lost, the program would rightly keep running.
  Signals.after(1s, :term)
  _ = main()
  expect Terminal.mode is :normal and Signals.exit_signal == :term
}

test "it says so if there's no terminal" {
  Terminal.attached = false
  expect main() == 1 and Log.lines.any(line => line.contains("can't use the terminal"))
}

// A terminal that takes no output between each of these pairs of times, as under flow control.
type HeldTerminal { holds: List<(MonotonicTime, MonotonicTime)> }

// The times count from now, and are in order.
fn HeldTerminal.new(holds: [(Duration, Duration)]) -> HeldTerminal {
  now = Clock.monotonic()
  HeldTerminal { holds: holds.map(((from, until)) => (now + from, now + until)) }
}

HeldTerminal is Stdout {
  forward write, flush

  fn write_unbuffered(self, data: [u8], more_ms: Int) -> Stdout.write_unbuffered {
    for (from, until) in @holds {
      now = Clock.monotonic()
      if from <= now < until and tasks.sleep(until - now) is not :woke { return :canceled }
    }

    Stdout.write_unbuffered(data, more_ms)
  }
}

// Plays Barn practice #0 with the terminal held between those times, and quits just afterward.
fn screen_after_hold(from: Duration, until: Duration) -> Text {
  Env.arguments = ["--seed", "0"]
  Stdin.after(until + 25ms, "q")
  with Stdout = HeldTerminal.new([(from, until)]) { expect main() == 0 }
  last_screen()
}

test "a practice waits for a terminal that's held for 3 seconds" {
  run_as_written()
  Stdin.after(0s, "1")
  Stdin.after(2025ms, "f")
  Stdin.after(2775ms, "f")
  screen = screen_after_hold(6s, 9s)
  expect screen.contains(" 23 m →") or screen.contains(" 22 m →")
  expect screen.contains("0/3  score") and not screen.contains("Paused")
}

test "p stops the tune where the terminal was held" {
  run_as_written()
  Stdin.after(0s, "\rf")
  Stdin.after(9s, "p")
  screen = screen_after_hold(1s, 17s)
  for text in ["Paused", " 29 m →", "0/6  score"] { expect screen.contains(text) }
}

test "a whole tune doesn't go by while the terminal is held" {
  run_as_written()
  Stdin.after(0s, "\rf")
  screen = screen_after_hold(1s, 45s)
  for text in ["p pause", " 29 m →", "0/6  score"] { expect screen.contains(text) }
}

test "a terminal that's resized during a hold comes back playing, in its new middle" {
  run_as_written()
  Stdin.after(0s, "\rf")
  for (time, columns, rows) in [(2s, 60, 20), (3s, 100, 30)] {
    Terminal.after(time, columns, rows)
    Signals.after(time, :winch)
  }

  screen = screen_after_hold(1s, 5s)
  for text in [" 29 m →", "0/6  score"] { expect screen.contains(text) }

  // It's 10 columns to the right and 3 rows down, with nothing left over around it.
  lines = screen.lines()
  margin = " ".repeat(10)
  expect lines[3].starts_with("{margin} The Sexton's Last Lament")
  expect lines[26].starts_with("{margin} ↑ faster") and lines[26].ends_with("p pause  q quit")
  expect lines[3..27].all(line => line.is_blank() or line.starts_with(margin))
  expect (lines[..3] + lines[27..]).all(line => line.is_blank())
}

// What's being played, and by whom. Half speed makes no difference to a whole tune.
data Playing { is_practice: Bool, is_half_speed: Bool, is_watching: Bool }

fn Playing.tick_time(self) -> Duration {
  if @is_practice and @is_half_speed { 100ms } else { 50ms }
}

// Runs the game from the start of the playing until it's told to quit, on a terminal with those
// holds. The bow begins at rest in the whole tune, and on the move in the practice.
fn Playing.run(self, holds: [(Duration, Duration)]) -> Game {
  var state = Game.new(0)
  state.practice(2)
  if @is_half_speed { state.toggle_half_speed() }
  if not @is_practice { state.start() }
  if @is_watching { state.watch() }

  with Stdout = HeldTerminal.new(holds) { expect run_on_screen(edit state) is :quit }
  state
}

type Key = call(Call) | p | escape
type FewKeys = List<Key> where it.size <= 8
type EarlyTick = Int where 0 <= it <= 60

test "in any hold the tune stops within a quarter of a second, takes every key, and carries on" (
  playing: Playing,
  held_at: EarlyTick,
  keys: FewKeys,
  longer: u8,
) {
  run_as_written()

  // These times keep clear of the ticks, so that nothing depends on which of two comes first.
  from = playing.tick_time() * held_at + 25ms
  until = from + 100ms * (keys.size + longer) + 10ms
  var calls = List<Call>(), is_paused = false
  for index, key in keys {
    Stdin.after(from + 100ms * (index + 1), match key {
      :call(call) => key_for(call, :letters)
      :p => "p"
      :escape => "\x1b"
    })

    match key {
      :call(call) => if not is_paused { calls.push(call) }
      :p | :escape => is_paused = not is_paused
    }
  }

  Stdin.after(until + 1s, "q")
  state = playing.run([(from, until)])
  expect (state.stage is :paused) == is_paused

  // It has played the last second at its usual pace, and made up none of the time that it waited.
  played = state.performance
  ticks_since = if is_paused { 0 } else { 1000 / playing.tick_time().ms() }
  stopped_at = played.now() - played.start - ticks_since
  expect held_at <= stopped_at <= held_at + 5

  if not playing.is_watching {
    made = played.cues.filter(cue => cue.tick >= played.start)
    expect made.map(cue => cue.call) == calls
    for cue in made { expect held_at <= cue.tick - played.start <= held_at + 5 }
  }
}

// Each has the hundredths of a second for which the terminal takes output, and then for which it
// doesn't.
type FewStalls = List<(u8, u8)> where it.size <= 8

// All that's sent to the terminal while the old fiddler plays a phrase through.
fn output_through(stalls: FewStalls) -> List<u8> {
  var holds = List<(Duration, Duration)>(), time = 0s
  for (taking, held) in stalls {
    from = time + 10ms * taking
    time = from + 10ms * held
    holds.push((from, time))
  }

  sent_before = Stdout.out.size
  Stdin.after(1m, "q")
  state = Playing { is_practice: true, is_half_speed: false, is_watching: true }.run(holds)
  expect state.stage == :title
  copy Stdout.out[sent_before..]
}

test "a terminal that can't keep up is sent every frame all the same" (stalls: FewStalls) {
  run_as_written()
  expect output_through(stalls) == output_through([])
}

test "the terminal is put back after q, Ctrl-C or SIGTERM during a hold" {
  run_as_written()
  Stdin.after(0s, "\rf")
  Stdin.after(1500ms, "p")
  (keys, exit_code) = each(("q", 0), ("\x03", 130), ("", 130))
  if keys.is_empty() { Signals.after(2s, :term) } else { Stdin.after(2s, keys) }

  with Stdout = HeldTerminal.new([(1s, 4s)]) { expect main() == exit_code }
  expect Terminal.mode is :normal and last_screen().contains(" 29 m →")

  // All that was drawn went out first.
  expect last_screen().contains("Paused")
}

test "Ctrl-Z during a hold gives the terminal back only after all that was drawn" {
  run_as_written()
  Stdin.after(0s, "\rf")
  Stdin.after(2s, "p")
  Stdin.after(2500ms, "\x1a")
  Stdin.after(5s, "q")
  with Stdout = HeldTerminal.new([(1s, 4s)]) { expect main() == 0 }
  expect last_screen().contains("Paused")
}

test "Alt with a letter isn't Esc and then that letter" {
  run_as_written()
  Stdin.after(0s, "\rf")
  Stdin.after(each(500ms, 2s), "\x1bm")
  expect screen_after_hold(1s, 3s).contains("p pause")
}
