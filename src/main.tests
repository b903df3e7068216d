// These tests run the real main on a fake terminal. Time is simulated, so waiting takes no time.
import sockets { FakeSignals }
import system { FakeEnv, FakeLog, FakeStdin, FakeStdout }
import unix { FakeTerminal }
import extra/tui
import ./order { Call }
import ./tune { Tune }

with Env = FakeEnv.new(),
  Log = FakeLog.new(),
  Signals = FakeSignals.new(),
  Stdin = FakeStdin { input: [], stays_open: true },
  Stdout, Console = FakeStdout.new(),
  Terminal = FakeTerminal.new()

test "q quits, and the terminal is put back" {
  // If the q were lost, the program would rightly keep running.
  run_as_written()
  Stdin.after(1s, "\rf")
  Stdin.after(2s, "q")
  expect main() == 0 and Terminal.mode is :normal
  expect Stdout.out.contains("Faster!")
}

table key_for(call: Call) -> Str {
  :faster  => "f"
  :slower  => "s"
  :press   => " "
  :reverse => "r"
}

// The screen as it was just before the program gave the terminal back.
fn last_screen() -> Text {
  var screen = tui.Pane.new(80, 24, 0)
  _ = screen.push(Stdout.out.cut_bytes("\x1b[?1049l").0)
  screen.frame(0).text()
}

test "the longest kind of tune can be played perfectly by typing against the clock" {
  run_as_written()
  Env.arguments = ["--seed", "999999"]
  Stdin.after(1s, "\x1b[B".repeat(4) + "\r")
  for cue in Tune.compose(:royal, 999_999).bowing {
    Stdin.after(1025ms + 50ms * cue.tick, key_for(cue.call))
  }

  Stdin.after(3m, "q")
  expect main() == 0
  expect last_screen().contains("The whole valley weeps. No note ran short, and nobody fell.")
}

test "a phrase at half speed can be played perfectly by typing against the clock" {
  run_as_written()
  Env.arguments = ["--seed", "4242"]
  Stdin.after(500ms, "\x1b[B".repeat(4) + "1tp")
  Stdin.after(1s, "5")

  // The practice starts at tick 1620, and takes 56 seconds.
  for cue in Tune.compose(:royal, 4242).bowing {
    if cue.tick >= 1620 {
      Stdin.after(1050ms + 100ms * (cue.tick - 1620), key_for(cue.call))
    }
  }

  (quitting, is_over) = each((56_950ms, false), (57_050ms, true))
  Stdin.after(quitting, "q")
  expect main() == 0 and last_screen().contains("3/3  score 100")
  expect last_screen().contains("No note ran short, and nobody fell.") == is_over
}

test "a pileup late in the last phrase can be taken back, and the phrase finished perfectly" {
  run_as_written()
  Env.arguments = ["--seed", "4242"]
  Stdin.after(1s, "\x1b[B".repeat(4) + "5")

  // The practice starts at tick 1620, and has had its last hint by the reversal, at 2100.
  for cue in Tune.compose(:royal, 4242).bowing {
    if cue.tick >= 1620 {
      Stdin.after(1025ms + 50ms * (cue.tick - 1620), key_for(cue.call))
    }
  }

  Stdin.after(25_025ms, "r")
  Stdin.after(27_025ms, "b")
  Stdin.after(40s, "p")

  // It carries on from 23 seconds, of 28.
  (quitting, is_over) = each((44_975ms, false), (45_025ms, true))
  Stdin.after(quitting, "q")
  expect main() == 0 and last_screen().contains("3/3  score 100")
  expect last_screen().contains("No note ran short, and nobody fell.") == is_over
}

test "a seed that's out of range is refused" {
  Env.arguments = ["--seed", each("-1", "1000000", "reel")]
  expect main() == 2
}

test "Ctrl-C isn't a success" {
  run_as_written()
  Stdin.after(1s, "\x03")
  expect main() == 130
}

test "the terminal is put back after SIGTERM" {
  run_as_written()  // If the signal were lost, the program would rightly keep running.
  Signals.after(1s, :term)
  _ = main()
  expect Terminal.mode is :normal and Signals.exit_signal == :term
}

test "it says so if there's no terminal" {
  Terminal.attached = false
  expect main() == 1 and Log.lines.any(line => line.contains("can't use the terminal"))
}
