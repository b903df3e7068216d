// Which screen is showing, and what each key does.
import extra/term_ui as ui
import extra/tui { Frame, Style }
import ./game { Game }
import ./lane
import ./order { Direction, ticks_per_second }
import ./paint { faint, plain, put_centered, put_keys, screen_columns, screen_rows, strong }
import ./panel
import ./performance { rehearse }
import ./phrase { phrase_count }
import ./review
import ./scene
import ./scoring { score_of }
import ./title

const tick_time = 1s / ticks_per_second

// This runs again after every key or timer, so it changes the state only inside a handler.
// `is_stalled` says that the terminal hasn't yet taken all that was drawn.
pub fn show(edit state: Game, is_stalled: Bool) {
  // The music never goes on while the terminal is stalled.
  claim if is_stalled { Game.tick never called }

  if is_letter_pressed('q') { ui.quit() }
  ui.with_size((columns, rows) => {
    // The tune's timer isn't running while this shows, so the player loses nothing.
    if columns < screen_columns or rows < screen_rows {
      return ui.text(
        "Forty villagers need more room: {screen_columns} columns by {screen_rows} rows."
      )
    }

    handle_events(edit state, is_stalled)
    ui.canvas((edit frame) => {
      frame.put_frame((columns - screen_columns) / 2, (rows - screen_rows) / 2, draw(state))
    })
  })
}

fn handle_events(edit state: Game, is_stalled: Bool) {
  // Whatever is pressed during a practice, in its pause or in its review, the tune stays the same.
  claim if old state.piece is :phrase(_) { state.tune == old state.tune }

  match state.stage {
    :title => handle_title(edit state)
    :playing => handle_play(edit state, is_stalled)
    :paused => handle_pause(edit state)
    :review => handle_review(edit state)
  }
}

// A capital counts too, since Caps Lock may be on.
fn is_letter_pressed(small: Char) -> Bool {
  ui.is_pressed(:char(small)) or ui.is_pressed(:char(small.upper_ascii()))
}

fn handle_title(edit state: Game) {
  if ui.is_pressed(:up) { state.change_level(-1) }
  if ui.is_pressed(:down) { state.change_level(1) }
  if ui.is_pressed(:enter) { state.start() }
  if is_letter_pressed('w') { state.watch() }
  handle_digits(edit state)
}

fn handle_digits(edit state: Game) {
  for index, digit in "12345".char_list() {
    if ui.is_pressed(:char(digit)) { state.practice(index + 1) }
  }
}

fn handle_play(edit state: Game, is_stalled: Bool) {
  is_due = ui.every("tick", if state.is_half_speed() { tick_time * 2 } else { tick_time })
  if is_due and not is_stalled { state.tick() }

  if ui.is_pressed(:up) or is_letter_pressed('f') { state.call(:faster) }
  if ui.is_pressed(:down) or is_letter_pressed('s') { state.call(:slower) }
  if ui.is_pressed(:char(' ')) { state.call(:press) }
  if is_letter_pressed('r') { state.call(:reverse) }
  if ui.is_pressed(:left) { steer(edit state, :left) }
  if ui.is_pressed(:right) { steer(edit state, :right) }
  if is_letter_pressed('h') { state.toggle_hints() }
  if is_letter_pressed('t') { state.toggle_half_speed() }
  if is_letter_pressed('b') { state.back_up() }
  if state.is_watching() and ui.is_pressed(:enter) { state.restart() }
  if is_letter_pressed('p') or ui.is_pressed(:escape) { state.pause() }
}

// An arrow reverses only if it points the other way, so a key that repeats doesn't turn twice.
fn steer(edit state: Game, wanted: Direction) {
  if state.performance.fiddle.crew.order.direction != wanted { state.call(:reverse) }
}

fn handle_pause(edit state: Game) {
  if is_letter_pressed('p') or ui.is_pressed(:escape) { state.resume() }
  if is_letter_pressed('b') { state.back_up() }
  if is_letter_pressed('h') { state.toggle_hints() }
  if is_letter_pressed('t') { state.toggle_half_speed() }
  handle_ways_out(edit state)
}

// None of these keys is a call, so a player who's still calling at the end doesn't skip the review.
fn handle_review(edit state: Game) {
  if ui.is_pressed(:enter) {
    if state.is_practice() { state.start() } else { state.start_next_tune() }
  }

  if is_letter_pressed('w') { state.watch() }
  handle_ways_out(edit state)
}

// A pause and a review both lead to the same music afresh, to the menu, or to any phrase.
fn handle_ways_out(edit state: Game) {
  if is_letter_pressed('a') { state.restart() }
  if is_letter_pressed('m') { state.leave_tune() }
  handle_digits(edit state)
}

fn draw(state: Game) -> Frame {
  var frame = Frame.new((screen_columns, screen_rows))
  match state.stage {
    :title => title.draw(edit frame, state.tune)
    :playing | :paused => draw_play(edit frame, state)
    :review => draw_review(edit frame, state)
  }

  put_keys(edit frame, screen_rows - 1, key_help(state) + "  q quit")
  frame
}

fn key_help(state: Game) -> Text {
  tempo = if state.is_practice() { "  t tempo" } else { "" }
  back = if state.can_back_up() { "  b back up" } else { "" }
  match state.stage {
    :title => "↑↓ level  enter play  {practice_help(state)}  w watch the old fiddler"
    :playing if state.is_watching() => "enter take a turn yourself{tempo}  p pause"
    :playing => "↑ faster  ↓ slower  space press  ←→ reverse  h hints{tempo}  p pause"
    :paused => "p carry on{back}  a again{tempo}  {practice_help(state)}  m menu"
    :review => "enter {what_follows(state)}  a again  w watch the old fiddler  m menu"
  }
}

fn practice_help(state: Game) -> Text { "1-{phrase_count(state.tune.notes)} practice a phrase" }

fn what_follows(state: Game) -> Text {
  if state.is_practice() { return "whole tune" }
  if state.next_level() == state.tune.level { "new tune" } else { "next level" }
}

fn draw_play(edit frame: Frame, state: Game) {
  draw_heading(edit frame, state)
  lane.draw(edit frame, 1, state.performance)
  if state.shows_hints or state.is_watching() {
    hints = state.tune.bowing.filter(cue => cue.tick < state.performance.duration())
    lane.draw_hints(edit frame, 9, hints, state.performance.now())
  }

  scene.draw(edit frame, 10, state.performance)
  panel.draw(edit frame, 19, state.performance)
  if state.stage is :paused {
    put_centered(edit frame, 18, " Paused ", Style { reverse: true })
    if state.is_own_practice() and state.performance.has_just_graded() {
      frame.append(" b can't go back past a graded note", plain)
    }
  }
}

fn draw_review(edit frame: Frame, state: Game) {
  draw_heading(edit frame, state)
  old_fiddler = rehearse(state.performance.notes, state.tune.bowing)
  review.draw(edit frame, state.piece, state.performance, old_fiddler)
  review.draw_practice_offer(edit frame, practice_help(state), state.suggested_phrase())
}

fn draw_heading(edit frame: Frame, state: Game) {
  // The longest titles leave no room for a phrase's number beside them.
  name = match state.piece {
    :whole_tune => state.tune.title
    :phrase(number) => "Practicing phrase {number}"
  }

  frame.put(1, 0, name, strong)
  frame.append("  {state.tune.level.title} #{state.tune.seed}", faint)
  if state.is_half_speed() { frame.append("  half speed", strong) }

  played = state.performance
  progress = "{played.verdicts.size}/{played.notes.size}  score {score_of(played)}"
  frame.put(screen_columns - 1 - progress.size, 0, progress, plain)
}
