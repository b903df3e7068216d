// The state of a sitting, and what the player can do to it. It knows nothing about the screen.
import ./fiddle { Fiddle }
import ./level { Level }
import ./order { Call }
import ./performance { Performance }
import ./phrase { Piece, phrase_count }
import ./replay { is_played_by, replayed }
import ./scoring { score_of, weakest_phrase }
import ./tune { Seed, Tune, seed_count }

// The score that earns a place at the next level.
const passing_score = 60

pub type Stage = title | playing | paused | review

// Who is making the calls. The old fiddler's are the tune's own bowing.
pub type Caller = nobody | player | old_fiddler

pub type Game {
  pub readonly tune: Tune,
  pub readonly performance: Performance,
  pub readonly stage: Stage = :title,
  pub readonly piece: Piece = :whole_tune,
  pub readonly caller: Caller = :nobody,
  pub readonly shows_hints: Bool = true,
  // This is kept from one practice to the next, whatever is played in between.
  prefers_half_speed: Bool = false,
}
  // Someone has the tune everywhere but on the menu.
  claim (@caller is :nobody) == (@stage is :title)

  // There's no review until every note has been graded.
  claim if @stage is :review { @performance.verdicts.size == @performance.notes.size }

  // A review is of the player's own playing.
  claim if @stage is :review { @caller is :player }

  // The notes that are played are those of the tune, which is known to be playable.
  claim if @stage is not :title and @piece is :whole_tune { @performance.notes == @tune.notes }

  // A practice has its phrase's three notes and no others, and it's over by the menu.
  claim if @piece is :phrase(number) {
    @stage is not :title
      and 3 <= 3 * number <= @tune.notes.size
      and @performance.notes == @tune.notes[3 * number - 3..3 * number]
  }

  // Neither watching the old fiddler nor the menu afterward changes whether the player gets hints.
  // Choosing a level may.
  claim every method {
    if (old @caller is not :player or @caller is not :player) and @tune.level == old @tune.level {
      @shows_hints == old @shows_hints
    }
  }

  // A whole tune is never backed up. It only goes on, or begins again with a fresh fiddle.
  claim every method {
    if @piece is :whole_tune and @performance != Performance.new(@tune.notes) {
      @performance.samples.size >= old @performance.samples.size
        and @performance.samples[..old @performance.samples.size] == old @performance.samples
        and @performance.cues.size >= old @performance.cues.size
        and @performance.cues[..old @performance.cues.size] == old @performance.cues
    }
  }

pub fn Game.new(seed: Seed) -> Game {
  first = Tune.compose(:barn, seed)
  Game { tune: first, performance: Performance.new(first.notes) }
}

// A phrase is being practiced or watched, or its review is showing.
pub fn Game.is_practice(self) -> Bool { @piece is :phrase(_) }

pub fn Game.is_own_practice(self) -> Bool { @is_practice() and @caller is :player }

pub fn Game.is_watching(self) -> Bool { @caller is :old_fiddler }

// Offers a tune from the level that many steps harder, if there is one.
pub fn Game.change_level(edit self, steps: Int) {
  chosen = Level.all.get(Int(@tune.level) + steps) else return
  @choose_tune(chosen, @tune.seed)
}

// Hints give away how to budget the bow, so only the first two levels begin with them.
fn Game.choose_tune(edit self, chosen: Level, seed: Seed) {
  @leave_tune()
  if chosen != @tune.level { @shows_hints = chosen is :barn | :market }
  @tune = Tune.compose(chosen, seed)
}

// The old fiddler's calls always show, so a watcher wouldn't see the change.
pub fn Game.toggle_hints(edit self) {
  if @caller is :player { @shows_hints = not @shows_hints }
}

pub fn Game.toggle_half_speed(edit self) {
  if @is_practice() { @prefers_half_speed = not @prefers_half_speed }
}

// Whole tunes always run at full speed.
pub fn Game.is_half_speed(self) -> Bool { @is_practice() and @prefers_half_speed }

pub fn Game.leave_tune(edit self) {
  @stage = :title
  @piece = :whole_tune
  @caller = :nobody
}

pub fn Game.pause(edit self) {
  if @stage is :playing { @stage = :paused }
}

pub fn Game.resume(edit self) {
  if @stage is :paused { @stage = :playing }
}

// Plays the current tune from its beginning.
pub fn Game.start(edit self) {
  claim @stage is :playing and @tune == old @tune and @piece is :whole_tune

  // The fiddle is as fresh as the one on which the tune was checked.
  claim @performance.samples.is_empty() and @performance.fiddle == Fiddle.new()

  @performance = Performance.new(@tune.notes)
  @stage = :playing
  @piece = :whole_tune
  @caller = :player
}

// Plays one phrase of the current tune, if it has one with that number.
pub fn Game.practice(edit self, number: Int) {
  claim @tune == old @tune

  // The player takes over the tune just as its own bowing has played it until then.
  claim if 3 <= 3 * number <= @tune.notes.size {
    @stage is :playing
      and @piece == :phrase(number)
      and @caller is :player
      and @performance.verdicts.is_empty()
      and @performance.samples.size
        == (if number == 1 { 0 } else { @tune.notes[3 * number - 4].end - 60 })
      and @performance.fiddle == replayed(@tune.bowing, @performance.samples.size)
      and is_played_by(@performance.samples, @tune.bowing)
  } else {
    self == old self
  }

  if not (1 <= number <= phrase_count(@tune.notes)) { return }
  @performance = Performance.of_phrase(@tune.notes, @tune.bowing, number)
  @stage = :playing
  @piece = :phrase(number)
  @caller = :player
}

// Plays the same phrase afresh, or else the whole tune.
pub fn Game.restart(edit self) {
  claim @stage is :playing and @tune == old @tune and @piece == old @piece

  match @piece {
    :whole_tune => @start()
    :phrase(number) => @practice(number)
  }
}

pub fn Game.watch(edit self) {
  @restart()
  @caller = :old_fiddler
}

pub fn Game.call(edit self, call: Call) {
  claim @performance.samples == old @performance.samples
  claim if old @stage is :playing and old @caller is :player {
    @performance.fiddle == (old @performance.fiddle).after_call(call)
  } else {
    @performance == old @performance
  }

  if @stage is :playing and @caller is :player { @performance.call(call) }
}

// Only the player's own practice can be backed up, while it runs or in its pause.
pub fn Game.can_back_up(self) -> Bool { @is_own_practice() and @stage is :playing | :paused }

// This pauses, so that the player can get ready.
pub fn Game.back_up(edit self) {
  // It changes nothing else, such as half speed or the hints, and does nothing anywhere else.
  claim if old @piece is :phrase(_)
      and old @caller is :player
      and old @stage is :playing | :paused {
    self == Game { ..old self, stage: :paused, performance: (old @performance).after_backing_up() }
  } else {
    self == old self
  }

  if not @can_back_up() { return }
  @performance.back_up()
  @stage = :paused
}

pub fn Game.tick(edit self) {
  claim if old @stage is not :playing { self == old self }
  claim if old @caller is :old_fiddler { @caller is not :player and @stage is not :review }
  claim if old @stage is :playing and old @caller is :player {
    @performance.fiddle == (old @performance.fiddle).after_step().0
      and @performance.samples
        == old @performance.samples + [(old @performance.fiddle).after_step().1]
      and (@stage is :review) == @performance.is_over()
  }

  if @stage is not :playing { return }
  if @is_watching() { @performance.follow(@tune.bowing) } else { @performance.step() }

  // Watching earns no review, and so no place at the next level.
  if @performance.is_over() {
    if @is_watching() { @leave_tune() } else { @stage = :review }
  }
}

// Only a whole tune's review suggests one.
pub fn Game.suggested_phrase(self) -> Int? {
  if @is_practice() { none } else { weakest_phrase(@performance) }
}

pub fn Game.next_level(self) -> Level {
  claim Int(result)
    == Int(@tune.level)
      + if score_of(@performance) >= 60 and @tune.level is not :royal { 1 } else { 0 }

  if score_of(@performance) < passing_score { return @tune.level }
  Level.all.get(Int(@tune.level) + 1) else @tune.level
}

pub fn Game.start_next_tune(edit self) {
  // A practice earns no level and no next tune.
  proved require @piece is :whole_tune
  claim @stage is :playing and @tune.level == (old self).next_level()
  claim @tune.seed == if old @tune.seed == 999_999 { 0 } else { old @tune.seed + 1 }

  @choose_tune(@next_level(), (@tune.seed + 1) % seed_count)
  @start()
}
