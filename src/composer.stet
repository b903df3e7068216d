// Makes up a tune by putting the real crew through a bowing, and writing down what they play.
import random { Rng }
import ./bow { bow_length }
import ./crew { max_lag }
import ./fiddle { Fiddle }
import ./level { Level }
import ./note { Note, Pitch }
import ./order { Call, Cue, ticks_per_second }
import ./stroke { Stroke }
import ./tone { Dynamic }

const ticks_per_beat = ticks_per_second / 4
const lead_in_ticks = 2 * ticks_per_second

// Long enough for the slowest villager to hear a call and make one step of pace.
const settling_ticks = 15

const min_note_seconds = 2
const max_short_note_seconds = 4
const min_long_note_seconds = 4
const max_long_note_seconds = 12

// A phrase can leave the bow where few others can follow it, and then it's quicker to start over.
const tries_per_phrase = 30

// The bowing so far, the notes that it has played, and the fiddle as it has left it.
pub type Draft {
  pub readonly notes: List<Note> = [],
  pub readonly bowing: List<Cue> = [],
  level: Level,
  fiddle: Fiddle,
  now: Size = 0,
}

// Someone fell, the bow ran short, or a note had too little room.
type Unplayable {}

// Returns none if it came to a dead end.
pub fn draft_tune(level: Level, edit rng: Rng) -> Draft? {
  var draft = Draft { level, fiddle: Fiddle.new() }
  draft.wait(lead_in_ticks) catch _ { panic("a crew at rest came to grief") }
  for _ in 0..level.phrases { draft = try draft.with_phrase(edit rng) }
  draft
}

// Tries openings at random, until one leaves enough bow for the long note. Finding such a way
// through the short notes is the puzzle that the player gets.
fn Draft.with_phrase(self, edit rng: Rng) -> Draft? {
  // This is chosen once, or the strokes that are easiest to fit would crowd out the loud ones.
  long = @pick_stroke(avoiding: [:p], edit rng)
  for _ in 0..tries_per_phrase {
    var attempt = copy self
    attempt.add_phrase(long, edit rng) catch _ { continue }
    return attempt
  }

  none
}

fn Draft.add_phrase(edit self, long: Stroke, edit rng: Rng) {
  previous = @notes.last()?.dynamic else :mf
  first = @pick_stroke(avoiding: [previous], edit rng)
  second = @pick_stroke(avoiding: [first.dynamic, long.dynamic], edit rng)
  for short in [first, second] {
    if not @notes.is_empty() and rng.below(bow_length) > @hair_ahead() { @turn() }
    @add_note(
      short,
      min_note_seconds,
      rng.between(min_note_seconds, max_short_note_seconds),
      edit rng,
    )
  }

  if @hair_ahead() < bow_length / 2 { @turn() }
  if @hair_ahead() < @level.long_hair { fail Unplayable {} }
  @add_note(long, min_long_note_seconds, max_long_note_seconds, edit rng)
}

fn Draft.pick_stroke(self, avoiding: [Dynamic], edit rng: Rng) -> Stroke {
  choices = Stroke.all[..@level.strokes].filter(choice => not avoiding.has(choice.dynamic))
  rng.choice(choices) else panic("a level has fewer than three dynamics")
}

// Gets the crew playing a stroke, and from the next beat holds it for as long as there's room.
fn Draft.add_note(edit self, held: Stroke, min_seconds: Int, max_seconds: Int, edit rng: Rng) {
  @change_to(held)
  @wait_since_call(max_lag)
  @wait((@now + @level.slack_ticks).round_up(ticks_per_beat) - @now)

  seconds = min(@hair_to_spend() / held.hair_per_second(), max_seconds)
  if seconds < min_seconds { fail Unplayable {} }

  start = @now
  @wait(seconds * ticks_per_second)
  pitch = next_pitch(@notes.last()?.pitch else 0, edit rng)
  @notes.push(Note { start, end: @now, dynamic: held.dynamic, pitch })
}

fn Draft.hair_ahead(self) -> Int { @fiddle.bow.hair_left(@fiddle.crew.order.direction) }

// The hair that a note can use and still leave room to turn around, which is found by trying it.
fn Draft.hair_to_spend(self) -> Int {
  var trial = copy self
  trial.slow_for_turn()
  trial.wait(settling_ticks)
  trial.hair_ahead() - @level.spare_hair
}

fn next_pitch(previous: Pitch, edit rng: Rng) -> Pitch {
  nearby = [-3, -2, -1, 1, 2, 4].filter_map(step => Pitch.of(previous + step))
  rng.choice(nearby) else panic("the scale is too short")
}

fn Draft.turn(edit self) {
  @slow_for_turn()
  @call(:reverse)
}

fn Draft.slow_for_turn(edit self) {
  @change_to(:light_stroll)
  @wait_since_call(settling_ticks)
}

fn Draft.change_to(edit self, target: Stroke) {
  while target.next_call(@fiddle.crew.order) is some(call) { @call(call) }
}

fn Draft.call(edit self, call: Call) {
  @wait_since_call(@level.call_ticks)
  @fiddle.call(call)
  @bowing.push(Cue { tick: @now, call })
}

fn Draft.wait_since_call(edit self, ticks: Int) {
  if @bowing.last() is some(latest) { @wait(latest.tick + ticks - @now) }
}

fn Draft.wait(edit self, ticks: Int) {
  for _ in 0..ticks {
    sample = @fiddle.step()
    if sample.is_short or sample.falls > 0 { fail Unplayable {} }
    @now += 1
  }
}
