// These tests run the real main on a fake terminal. Time is simulated, so waiting takes no time.
import sockets { FakeSignals }
import system { FakeEnv, FakeLog, FakeStdin, FakeStdout }
import unix { FakeTerminal }
import extra/tui
import ./tune { Tune }

with Env = FakeEnv.new(),
  Log = FakeLog.new(),
  Signals = FakeSignals.new(),
  Stdin = FakeStdin { input: [], stays_open: true },
  Stdout, Console = FakeStdout.new(),
  Terminal = FakeTerminal.new()

test "q quits, and the terminal is put back" {
  // If the q were lost, the program would rightly keep running.
  run_as_written()
  Stdin.after(1s, "\rf")
  Stdin.after(2s, "q")
  expect main() == 0 and Terminal.mode is :normal
  expect Stdout.out.contains("Faster!")
}

test "the longest kind of tune can be played perfectly by typing against the clock" {
  run_as_written()
  Env.arguments = ["--seed", "999999"]
  Stdin.after(1s, "\x1b[B".repeat(4) + "\r")
  for cue in Tune.compose(:royal, 999_999).bowing {
    key = match cue.call {
      :faster => "f"
      :slower => "s"
      :press => " "
      :reverse => "r"
    }

    Stdin.after(1025ms + 50ms * cue.tick, key)
  }

  Stdin.after(3m, "q")
  expect main() == 0

  // The screen as it was just before the program gave the terminal back.
  var screen = tui.Pane.new(80, 24, 0)
  _ = screen.push(Stdout.out.cut_bytes("\x1b[?1049l").0)
  expect screen.frame(0)
    .text()
    .contains("The whole valley weeps. No note ran short, and nobody fell.")
}

test "a seed that's out of range is refused" {
  Env.arguments = ["--seed", each("-1", "1000000", "reel")]
  expect main() == 2
}

test "Ctrl-C isn't a success" {
  run_as_written()
  Stdin.after(1s, "\x03")
  expect main() == 130
}

test "the terminal is put back after SIGTERM" {
  run_as_written()  // If the signal were lost, the program would rightly keep running.
  Signals.after(1s, :term)
  _ = main()
  expect Terminal.mode is :normal and Signals.exit_signal == :term
}

test "it says so if there's no terminal" {
  Terminal.attached = false
  expect main() == 1 and Log.lines.any(line => line.contains("can't use the terminal"))
}
