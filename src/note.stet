// A note of a tune, and how the playing of it is graded.
import ./fiddle { Sample }
import ./tone { Dynamic, Tone }

pub const max_pitch = 7

// A step of the scale. The crew only bows, so this is just the shape of the melody.
pub type Pitch = Int where 0 <= it <= max_pitch

// It lasts from the tick `start` up to, but not including, the tick `end`.
pub data Note { start: Size, end: Size, dynamic: Dynamic, pitch: Pitch = 0 } where start < end

pub fn Note.ticks(self) -> Int { @end - @start }

// Notes in the order that they're played, with none overlapping.
pub type Melody = List<Note>
  where not it.is_empty() and every i in 0..it.size {
    every j in 0..i { it[j].end <= it[i].start }
  }

pub table Grade | points: Int {
  lost          | 0
  rough         | 1
  fair          | 2
  sweet         | 3
}

pub table Fault | description: Str {
  ran_short     | "ran short"
  turned        | "broken by a turn"
  scraped       | "scraped"
  whistled      | "whistled"
  too_soft      | "too soft"
  too_loud      | "too loud"
  silent        | "fell silent"
}

// `fault` is the main thing that kept the note from being sweet.
pub data Verdict { grade: Grade, fault: Fault? }

// What a tick is worth, in halves.
pub spec fn worth(wanted: Dynamic, heard: Tone) -> Int {
  :clean(played) = heard else return 0
  if played == wanted { return 2 }
  if (Int(played) - Int(wanted)).abs() == 1 { 1 } else { 0 }
}

// What the ticks from `first` up to `end` are worth, which is nothing if the tone breaks in them.
pub spec fn stretch_worth(wanted: Dynamic, samples: [Sample], first: Int, end: Int) -> Int {
  if 0 <= first <= end <= samples.size
      and every tick in first..end { samples[tick].tone is :clean(_) } {
    samples[first..end].sum(sample => worth(wanted, sample.tone))
  } else {
    0
  }
}

// Some unbroken stretch of clean tone is worth that percentage of the whole note.
pub spec fn is_held(wanted: Dynamic, samples: [Sample], percent: Int) -> Bool {
  any first in 0..=samples.size {
    any end in 0..=samples.size {
      50 * stretch_worth(wanted, samples, first, end) >= percent * samples.size
    }
  }
}

// The clean tone stops and begins again, and no unbroken stretch of it lasts 85% of the note.
pub spec fn is_split(samples: [Sample]) -> Bool {
  has_gap(samples, samples.size) and every first in 0..=samples.size {
    every end in first..=samples.size {
      if is_unbroken(samples, first, end) { 100 * (end - first) < 85 * samples.size }
    }
  }
}

// Before the tick `end`, there's a tick with no clean tone between two that have one.
spec fn has_gap(samples: [Sample], end: Int) -> Bool {
  any again in 0..end {
    is_clean_at(samples, again) and any gap in 0..again {
      not is_clean_at(samples, gap) and any earlier in 0..gap { is_clean_at(samples, earlier) }
    }
  }
}

spec fn is_unbroken(samples: [Sample], first: Int, end: Int) -> Bool {
  every tick in first..end { is_clean_at(samples, tick) }
}

spec fn is_clean_at(samples: [Sample], tick: Int) -> Bool {
  0 <= tick < samples.size and samples[tick].tone is :clean(_)
}

// Grades a note from the samples of its ticks.
pub fn judge(wanted: Dynamic, samples: [Sample]) -> Verdict {
  require not samples.is_empty()
  claim (result.fault == :ran_short) == samples.any(sample => sample.is_short)
  claim if samples.any(sample => sample.is_short) { result.grade is not :sweet }
  claim if samples.all(sample => sample.tone is not :clean(_)) { result.grade is :lost }
  claim if samples.all(sample => sample.tone == :clean(wanted) and not sample.is_short) {
    result == Verdict { grade: :sweet, fault: none }
  }

  // These say exactly what earns each grade.
  claim (result.grade is :sweet)
    == (is_held(wanted, samples, 85) and samples.all(sample => not sample.is_short))
  claim (result.grade is :sweet | :fair) == is_held(wanted, samples, 60)
  claim (result.grade is not :lost) == is_held(wanted, samples, 30)

  // A split note is blamed on what broke it, and never on its loudness.
  claim if is_split(samples) {
    result.fault is some(:ran_short | :turned | :silent | :scraped | :whistled)
  }

  claim (result.fault == :turned)
    == (is_split(samples)
      and samples.all(sample => not sample.is_short)
      and samples.any(sample => sample.travel < 0)
      and samples.any(sample => sample.travel > 0))

  grade = grade_of(100 * best_stroke(wanted, samples) / (full_credit * samples.size))
  if samples.any(sample => sample.is_short) {
    return Verdict { grade: if grade is :sweet { :fair } else { grade }, fault: :ran_short }
  }

  Verdict { grade, fault: if grade is :sweet { none } else { main_fault(wanted, samples) } }
}

fn grade_of(percent: Int) -> Grade {
  if percent >= 85 { return :sweet }
  if percent >= 60 { return :fair }
  if percent >= 30 { :rough } else { :lost }
}

const full_credit = 2

// Returns the credit for the best unbroken stretch of clean tone. Only one stretch counts, or a
// player could turn around in the middle of a long note and never have to budget the bow.
fn best_stroke(wanted: Dynamic, samples: [Sample]) -> Int {
  claim if samples.all(sample => sample.tone is not :clean(_)) { result == 0 }
  claim if samples.all(sample => sample.tone == :clean(wanted)) {
    result == full_credit * samples.size
  }

  claim every first in 0..=samples.size {
    every end in 0..=samples.size { stretch_worth(wanted, samples, first, end) <= result }
  }

  claim any first in 0..=samples.size {
    any end in 0..=samples.size { stretch_worth(wanted, samples, first, end) == result }
  }

  var best = 0, current = 0

  // The proof keeps track of which ticks those two stretches cover.
  spec var current_first = 0
  spec var best_first = 0
  spec var best_end = 0
  for tick, sample in samples {
    invariant 0 <= current_first <= tick
      and 0 <= best_first <= best_end <= tick
      and 0 <= current <= best
    invariant every earlier in current_first..tick { samples[earlier].tone is :clean(_) }
    invariant current == stretch_worth(wanted, samples, current_first, tick)
    invariant best == stretch_worth(wanted, samples, best_first, best_end)
    invariant every first in 0..=samples.size {
      stretch_worth(wanted, samples, first, tick) <= current
    }

    invariant every first in 0..=samples.size {
      every end in 0..=tick { stretch_worth(wanted, samples, first, end) <= best }
    }

    current = if sample.tone is :clean(played) { current + credit(wanted, played) } else { 0 }
    spec current_first = if sample.tone is :clean(_) { current_first } else { tick + 1 }
    spec best_first = if current > best { current_first } else { best_first }
    spec best_end = if current > best { tick + 1 } else { best_end }
    best = max(best, current)
  }

  best
}

// A dynamic that's one step out earns half.
fn credit(wanted: Dynamic, played: Dynamic) -> Int {
  max(full_credit - (Int(played) - Int(wanted)).abs(), 0)
}

// Only one stretch counts, so a break costs a split note more than its length would suggest.
fn main_fault(wanted: Dynamic, samples: [Sample]) -> Fault? {
  if not has_split(samples) { return commonest_fault(wanted, samples) }
  if samples.any(sample => sample.travel < 0) and samples.any(sample => sample.travel > 0) {
    return :turned
  }

  commonest_fault(wanted, samples.filter(sample => sample.tone is not :clean(_)))
}

// The clean tone came in several stretches, none of which was long enough to be sweet.
fn has_split(samples: [Sample]) -> Bool {
  claim result == is_split(samples)

  var longest = 0, current = 0, has_resumed = false
  for tick, sample in samples {
    invariant 0 <= current <= longest <= tick
    invariant is_unbroken(samples, tick - current, tick)
      and not is_clean_at(samples, tick - current - 1)
    invariant any first in 0..=tick - longest { is_unbroken(samples, first, first + longest) }
    invariant every first in 0..=tick {
      every end in first..=tick {
        if is_unbroken(samples, first, end) { end - first <= longest }
      }
    }

    invariant has_resumed == has_gap(samples, tick)

    current = if sample.tone is :clean(_) { current + 1 } else { 0 }
    if current == 1 and longest > 0 { has_resumed = true }
    longest = max(longest, current)
  }

  has_resumed and grade_of(100 * longest / samples.size) is not :sweet
}

// On a tie, it's the one that began first.
fn commonest_fault(wanted: Dynamic, samples: [Sample]) -> Fault? {
  faults = samples.filter_map(sample => fault_in(sample.tone, wanted))
  faults.max_by(fault => faults.count(other => other == fault))
}

pub fn fault_in(tone: Tone, wanted: Dynamic) -> Fault? {
  match tone {
    :silent => :silent
    :scrape => :scraped
    :whistle => :whistled
    :clean(played) if Int(played) < Int(wanted) => :too_soft
    :clean(played) if Int(played) > Int(wanted) => :too_loud
    :clean(_) => none
  }
}
