// A note of a tune, and how the playing of it is graded.
import ./fiddle { Sample }
import ./tone { Dynamic, Tone }

pub const max_pitch = 7

// A step of the scale. The crew only bows, so this is just the shape of the melody.
pub type Pitch = Int where 0 <= it <= max_pitch

// It lasts from the tick `start` up to, but not including, the tick `end`.
pub data Note { start: Size, end: Size, dynamic: Dynamic, pitch: Pitch = 0 } where start < end

pub fn Note.ticks(self) -> Int { @end - @start }

pub table Grade | points: Int {
  lost          | 0
  rough         | 1
  fair          | 2
  sweet         | 3
}

pub table Fault | description: Str {
  ran_short     | "ran short"
  scraped       | "scraped"
  whistled      | "whistled"
  too_soft      | "too soft"
  too_loud      | "too loud"
  silent        | "fell silent"
}

// `fault` is the main thing that kept the note from being sweet.
pub data Verdict { grade: Grade, fault: Fault? }

// Grades a note from the samples of its ticks.
pub fn judge(wanted: Dynamic, samples: [Sample]) -> Verdict {
  require not samples.is_empty()
  claim (result.fault == :ran_short) == samples.any(sample => sample.is_short)
  claim if samples.any(sample => sample.is_short) { result.grade is not :sweet }
  claim if samples.all(sample => sample.tone is not :clean(_)) { result.grade is :lost }
  claim if samples.all(sample => sample.tone == :clean(wanted) and not sample.is_short) {
    result == Verdict { grade: :sweet, fault: none }
  }

  grade = grade_of(100 * best_stroke(wanted, samples) / (full_credit * samples.size))
  if samples.any(sample => sample.is_short) {
    return Verdict { grade: if grade is :sweet { :fair } else { grade }, fault: :ran_short }
  }

  Verdict { grade, fault: if grade is :sweet { none } else { commonest_fault(wanted, samples) } }
}

fn grade_of(percent: Int) -> Grade {
  if percent >= 85 { return :sweet }
  if percent >= 60 { return :fair }
  if percent >= 30 { :rough } else { :lost }
}

const full_credit = 2

// Returns the credit for the best unbroken stretch of clean tone. Only one stretch counts, or a
// player could turn around in the middle of a long note and never have to budget the bow.
fn best_stroke(wanted: Dynamic, samples: [Sample]) -> Int {
  claim if samples.all(sample => sample.tone is not :clean(_)) { result == 0 }
  claim if samples.all(sample => sample.tone == :clean(wanted)) {
    result == full_credit * samples.size
  }

  var best = 0, current = 0
  for sample in samples {
    current = if sample.tone is :clean(played) { current + credit(wanted, played) } else { 0 }
    best = max(best, current)
  }

  best
}

// A dynamic that's one step out earns half.
fn credit(wanted: Dynamic, played: Dynamic) -> Int {
  max(full_credit - (Int(played) - Int(wanted)).abs(), 0)
}

fn commonest_fault(wanted: Dynamic, samples: [Sample]) -> Fault? {
  faults = samples.filter_map(sample => fault_in(sample.tone, wanted))
  faults.max_by(fault => faults.count(other => other == fault))
}

pub fn fault_in(tone: Tone, wanted: Dynamic) -> Fault? {
  match tone {
    :silent => :silent
    :scrape => :scraped
    :whistle => :whistled
    :clean(played) if Int(played) < Int(wanted) => :too_soft
    :clean(played) if Int(played) > Int(wanted) => :too_loud
    :clean(_) => none
  }
}
