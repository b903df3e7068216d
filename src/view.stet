// Which screen is showing, and what each key does.
import extra/term_ui as ui
import extra/tui { Frame }
import ./game { Game }
import ./lane
import ./order { Direction, ticks_per_second }
import ./paint { faint, plain, put_keys, screen_columns, screen_rows, strong }
import ./panel
import ./performance { rehearse }
import ./review
import ./scene

const tick_time = 1s / ticks_per_second

// This runs again after every key or timer, so it changes the state only inside a handler.
pub fn show(edit state: Game) {
  if ui.is_pressed(:char('q')) { ui.quit() }
  match state.stage {
    :playing => handle_play(edit state)
    :review => handle_review(edit state)
  }

  ui.canvas((edit frame) => {
    var screen = Frame.new((screen_columns, screen_rows))
    match state.stage {
      :playing => draw_play(edit screen, state)
      :review => draw_review(edit screen, state)
    }

    left = max(frame.columns - screen_columns, 0) / 2
    frame.put_frame(left, max(frame.rows - screen_rows, 0) / 2, screen)
  })
}

fn handle_play(edit state: Game) {
  if ui.every("tick", tick_time) { state.tick() }
  if ui.is_pressed(:up) or ui.is_pressed(:char('f')) { state.call(:faster) }
  if ui.is_pressed(:down) or ui.is_pressed(:char('s')) { state.call(:slower) }
  if ui.is_pressed(:char(' ')) { state.call(:press) }
  if ui.is_pressed(:char('r')) { state.call(:reverse) }
  if ui.is_pressed(:left) { steer(edit state, :left) }
  if ui.is_pressed(:right) { steer(edit state, :right) }
}

// An arrow reverses only if it points the other way, so a key that repeats doesn't turn twice.
fn steer(edit state: Game, wanted: Direction) {
  if state.performance.fiddle.crew.order.direction != wanted { state.call(:reverse) }
}

// None of these keys is a call, so a player who's still calling at the end doesn't skip the review.
fn handle_review(edit state: Game) {
  if ui.is_pressed(:enter) { state.start_next_tune() }
  if ui.is_pressed(:char('a')) { state.start() }
}

fn draw_play(edit frame: Frame, state: Game) {
  draw_heading(edit frame, state)
  lane.draw(edit frame, 1, state.performance)
  scene.draw(edit frame, 10, state.performance)
  panel.draw(edit frame, 19, state.performance)
  put_keys(edit frame, [
    ("↑", "faster"),
    ("↓", "slower"),
    ("space", "press"),
    ("←→", "reverse"),
    ("q", "quit"),
  ])
}

fn draw_review(edit frame: Frame, state: Game) {
  draw_heading(edit frame, state)
  review.draw(edit frame, state.performance, rehearse(state.tune.notes, state.tune.bowing))
  next = if state.next_level() == state.tune.level { "new tune" } else { "next level" }
  put_keys(edit frame, [("enter", next), ("a", "again"), ("q", "quit")])
}

fn draw_heading(edit frame: Frame, state: Game) {
  frame.put(1, 0, state.tune.title, strong)
  frame.append("  {state.tune.level.title} #{state.tune.seed}", faint)

  played = state.performance
  progress = "{played.verdicts.size}/{played.notes.size}  score {played.score()}"
  frame.put(screen_columns - 1 - progress.size, 0, progress, plain)
}
