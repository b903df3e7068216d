// villagers [--seed N]
//
// Takes over the terminal, and runs the game until the player quits.
import cli
import io
import screen_io { ScreenIo }
import terminal
import extra/term_ui as ui
import ./backlog { Backlog, ScreenViaBacklog }
import ./game { Game }
import ./tune { Seed, seed_count }
import ./view

// Call the pace for forty villagers and one enormous fiddle bow.
data Options {
  seed: Seed?,  // start with this tune, and not a random one
}

Options is cli.Cli {}

// How long the program has to finish after a signal such as SIGTERM.
const time_to_stop = 5s

fn run_view(edit state: Game) -> ui.Ending {
  options = ui.Options { uses_mouse: false }
  with ScreenIo = ScreenViaBacklog {} {
    ui.run(edit state, options, (edit draft, edit provider) => with ui.View = edit provider {
      view.show(edit draft, is_stalled: not Backlog.is_empty())
    })
  }
}

// Takes over the terminal, runs the view until it ends, and then puts the terminal back.
fn run_on_screen(edit state: Game) -> ui.Ending {
  (ending, received) = terminal.full_screen(time_to_stop, screen => with ScreenIo = screen.io() {
    backlog.send_during(() => run_view(edit state))
  })

  // If a signal stopped the program, it exits by that signal once main has returned.
  if received is some(signal) { Signals.exit_with_signal(signal) }
  ending
}

fn main() -> u8 {
  options = cli.read<Options>("villagers") catch e { return cli.report(e) }
  var state = Game.new(options.seed else Random.below(seed_count))
  ending = run_on_screen(edit state) catch e {
    return io.report(1, "villagers: can't use the terminal: {e}")
  }

  match ending {
    :quit => 0
    :interrupted => 130  // as a shell reports Ctrl-C
  }
}
