// One playing of a tune, or of one phrase: what the fiddle did at each tick, and the grade of each
// note so far. Ticks always count from the beginning of the tune.
import ./bow { bow_length }
import ./fiddle { Fiddle, Sample }
import ./note { Melody, Note, Verdict, judge }
import ./order { Call, Cue, ticks_per_second }
import ./phrase { notes_per_phrase, phrase_count }
import ./replay {
  after_cues, cues_before, fiddle_at, forgetting_changes_nothing, is_played_by,
  later_cue_changes_nothing, replayed,
}
import ./tone { tone_of }

// The last grade stays on the screen for this long.
const closing_ticks = ticks_per_second

// A phrase is taken up this long before the previous one ends.
const run_up_ticks = 3 * ticks_per_second

// Backing up takes back at most this much at a time.
const back_up_ticks = 3 * ticks_per_second

pub type Performance {
  // The notes that are graded.
  pub readonly notes: Melody,
  // The tune's notes before those.
  pub readonly earlier_notes: List<Note> = [],
  // The ticks before this one were called by the old fiddler.
  pub readonly start: Size = 0,
  pub readonly fiddle: Fiddle,
  pub readonly samples: List<Sample> = [],
  // One for each of the first few notes.
  pub readonly verdicts: List<Verdict> = [],
  // Every call that has been made and not taken back, in order, including the old fiddler's.
  pub readonly cues: List<Cue> = [],
}
  claim @start <= @samples.size

  // A note has a verdict exactly when it has ended.
  claim @verdicts.size <= @notes.size
  claim every i in 0..@notes.size { (i < @verdicts.size) == (@notes[i].end <= @samples.size) }

  // Each verdict comes from the samples of that note's own ticks.
  claim every i in 0..@verdicts.size {
    @verdicts[i] == judge(@notes[i].dynamic, @samples[@notes[i].start..@notes[i].end])
  }

  // A verdict says that the bow ran short exactly when it did so during that note.
  claim every i in 0..@verdicts.size {
    (@verdicts[i].fault == :ran_short)
      == any tick in @notes[i].start..@notes[i].end { @samples[tick].is_short }
  }

  // A verdict blames a turn only if the bow went both ways during that note.
  claim every i in 0..@verdicts.size {
    if @verdicts[i].fault == :turned {
      (any tick in @notes[i].start..@notes[i].end { @samples[tick].travel < 0 })
        and any tick in @notes[i].start..@notes[i].end { @samples[tick].travel > 0 }
    }
  }

  // The samples follow the bow, which is silent at every tick that it stayed where it was.
  claim @fiddle.bow.position == position_after(@samples, @samples.size)
  claim every tick, sample in @samples {
    0 <= sample.position <= bow_length
      and sample.travel == sample.position - position_after(@samples, tick)
      and if sample.position == position_after(@samples, tick) { sample.tone is :silent }
  }

  // The fiddle and the samples are just what the calls that stand would give a fresh crew, so
  // nothing is left of any time or call that was taken back.
  claim every cue in @cues { cue.tick <= @samples.size }
  claim @fiddle == after_cues(replayed(@cues, @samples.size), @cues, @samples.size)
  claim is_played_by(@samples, @cues)

  // Whichever method records a tone, it's the one for the bow's real travel and the crew's weight.
  claim every method {
    every tick in old @samples.size..@samples.size {
      @samples[tick].tone
        == tone_of((@fiddle.bow.position - old @fiddle.bow.position).abs(), @fiddle.crew.pressure())
    }
  }

  // No verdict is ever changed or taken back.
  claim every method {
    @notes == old @notes
      and @earlier_notes == old @earlier_notes
      and @start == old @start
      and @verdicts.size >= old @verdicts.size
      and @verdicts[..old @verdicts.size] == old @verdicts
  }

  // What was played is never rewritten, though its last 3 seconds may be taken back.
  claim every method {
    if @samples.size >= old @samples.size {
      @samples[..old @samples.size] == old @samples
    } else {
      @samples.size >= old @samples.size - 60 and @samples == (old @samples)[..@samples.size]
    }
  }

// Where the samples say that the bow was after that many ticks.
spec fn position_after(samples: [Sample], ticks: Int) -> Int {
  if 0 < ticks <= samples.size { samples[ticks - 1].position } else { 0 }
}

pub fn Performance.new(take notes: Melody) -> Performance {
  claim result.notes == notes and result.samples.is_empty() and result.fiddle == Fiddle.new()

  Performance { notes, fiddle: Fiddle.new() }
}

// One phrase of a tune, which the bowing has played up to the moment that its practice starts.
pub fn Performance.of_phrase(notes: Melody, bowing: [Cue], number: Int) -> Performance {
  require 1 <= number <= phrase_count(notes)

  // Its own three notes are still to be graded, and no others.
  claim result.notes == notes[3 * number - 3..3 * number] and result.verdicts.is_empty()
  claim result.earlier_notes == notes[..3 * number - 3]

  // It starts with the tune, or 3 seconds before the previous phrase ends.
  claim result.start == if number == 1 { 0 } else { notes[3 * number - 4].end - 60 }
  claim result.samples.size == result.start

  // The bow, the crew and the order are just as the bowing has them then.
  claim result.fiddle == replayed(bowing, result.start) and is_played_by(result.samples, bowing)

  first = (number - 1) * notes_per_phrase
  start: Size = if first == 0 { 0 } else { notes[first - 1].end - run_up_ticks }
  var performance = Performance {
    notes: copy notes[first..first + notes_per_phrase],
    earlier_notes: copy notes[..first],
    fiddle: Fiddle.new(),
  }

  while performance.now() < start {
    invariant performance.fiddle == replayed(bowing, performance.samples.size)

    performance.follow(bowing)
  }

  performance.start = start
  performance
}

// The number of ticks that have been played.
pub fn Performance.now(self) -> Size { @samples.size }

pub fn Performance.duration(self) -> Int { @notes[@notes.size - 1].end + closing_ticks }

pub fn Performance.is_over(self) -> Bool {
  claim result == (@samples.size >= @notes[@notes.size - 1].end + 20)
  claim if result { @verdicts.size == @notes.size }

  @now() >= @duration()
}

pub fn Performance.has_just_graded(self) -> Bool {
  claim result == any i in 0..@verdicts.size { @notes[i].end == @samples.size }

  not @verdicts.is_empty() and @notes[@verdicts.size - 1].end == @now()
}

pub fn Performance.latest_sample(self) -> Sample {
  claim if @samples.size > 0 {
    result == @samples[@samples.size - 1]
  } else {
    result.tone is :silent
  }

  @samples.last() else Sample {}
}

// The note that's sounding, or else the one that's coming.
pub fn Performance.current_note(self) -> Note? {
  @earlier_notes.first_where(earlier => @now() < earlier.end) else @notes.get(@verdicts.size)
}

pub fn Performance.falls(self) -> Int { @samples.sum(sample => sample.falls) }

pub fn Performance.call(edit self, call: Call) {
  claim @fiddle == (old @fiddle).after_call(call) and @samples == old @samples
  claim @cues == old @cues + [Cue { tick: @samples.size, call }]

  @fiddle.call(call)
  @cues.push(Cue { tick: @samples.size, call })
  proof later_cue_changes_nothing(old @cues, Cue { tick: @samples.size, call }, @samples.size)
}

pub fn Performance.step(edit self) {
  // The fiddle takes exactly one step, and what's recorded is that step's sample.
  claim @fiddle == (old @fiddle).after_step().0
  claim @samples == old @samples + [(old @fiddle).after_step().1]
  claim @cues == old @cues

  ending = @notes.get(@verdicts.size)
  @samples.push(@fiddle.step())
  if ending is some(last) and last.end == @samples.size {
    @verdicts.push(judge(last.dynamic, @samples[last.start..last.end]))
  }
}

// Makes the calls that the bowing has for this tick, and then plays the tick.
pub fn Performance.follow(edit self, bowing: [Cue]) {
  claim @fiddle == after_cues(old @fiddle, bowing, old @samples.size).after_step().0
  claim @samples
    == old @samples + [after_cues(old @fiddle, bowing, old @samples.size).after_step().1]

  for done, cue in bowing {
    invariant @fiddle == after_cues(old @fiddle, bowing[..done], @samples.size)

    if cue.tick == @now() { @call(cue.call) }
  }

  @step()
}

// Goes back 3 seconds, as if they had never been played, and forgets the calls from then on. A note
// is graded only once, so this stops at the end of the latest that has been, or else at the start.
pub fn Performance.back_up(edit self) {
  // It goes back 3 seconds, unless the start or the end of a graded note comes first.
  claim old @samples.size - 60 <= @samples.size <= old @samples.size
  claim @samples.size == old @samples.size - 60
    or @samples.size == @start
    or any i in 0..@verdicts.size { @samples.size == @notes[i].end }
  claim @samples == (old @samples)[..@samples.size] and @verdicts == old @verdicts

  // The bow, the crew and the order are as they were then, before any call at that very moment.
  claim @fiddle == replayed(old @cues, @samples.size)
  claim @cues == cues_before(old @cues, @samples.size)

  graded_until = if @verdicts.is_empty() { 0 } else { @notes[@verdicts.size - 1].end }
  moment = max(@now() - back_up_ticks, max(@start, graded_until))
  proof forgetting_changes_nothing(@cues, moment, moment)
  @cues.retain(cue => cue.tick < moment)
  @samples.truncate(moment)
  @fiddle = fiddle_at(moment, @cues)
}

// This lets a claim say exactly what backing up does.
pub fn Performance.after_backing_up(self) -> Performance {
  var next = copy self
  next.back_up()
  next
}

// Plays from the beginning of the tune by a bowing, and grades these notes.
pub fn rehearse(notes: Melody, bowing: [Cue]) -> Performance {
  claim result.notes == notes and result.verdicts.size == notes.size

  // It goes on for a second after the last note, and each sample is what the bowing really plays.
  claim result.samples.size == notes[notes.size - 1].end + 20
  claim is_played_by(result.samples, bowing)

  var performance = Performance.new(notes)
  while not performance.is_over() {
    invariant performance.fiddle == replayed(bowing, performance.samples.size)

    performance.follow(bowing)
  }

  performance
}
