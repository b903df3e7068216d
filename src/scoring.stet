// What a performance's grades add up to, as a whole and by phrase.
import ./note { Grade, Verdict }
import ./performance { Performance }
import ./phrase { notes_per_phrase, phrase_count }

// The points so far, as a percentage of those for all of its notes.
pub fn score_of(played: Performance) -> Int {
  claim result
    == 100 * played.verdicts.sum(verdict => points_for(verdict.grade)) / (3 * played.notes.size)
  claim 0 <= result <= 100
  claim (result == 100)
    == (played.verdicts.size == played.notes.size
      and played.verdicts.all(verdict => verdict.grade is :sweet))

  100 * played.verdicts.sum(verdict => verdict.grade.points)
    / (Grade.sweet.points * played.notes.size)
}

// The number of the phrase with the fewest points in a finished tune, unless it was all sweet.
pub fn weakest_phrase(played: Performance) -> Int? {
  require played.verdicts.size == played.notes.size, phrase_count(played.notes) > 0
  claim (result is none) == (score_of(played) == 100)

  // It's the earliest on a tie.
  claim if result is some(weakest) {
    3 <= 3 * weakest <= played.notes.size and every other in 1..=played.notes.size / 3 {
      phrase_points(played.verdicts, weakest) <= phrase_points(played.verdicts, other)
        and if other < weakest {
          phrase_points(played.verdicts, weakest) < phrase_points(played.verdicts, other)
        }
    }
  }

  if score_of(played) == 100 { return none }
  var weakest = 1
  for number in 2..phrase_count(played.notes) + 1 {
    invariant 1 <= weakest < number and every other in 1..number {
      phrase_points(played.verdicts, weakest) <= phrase_points(played.verdicts, other)
        and if other < weakest {
          phrase_points(played.verdicts, weakest) < phrase_points(played.verdicts, other)
        }
    }

    if points_in(played.verdicts, number) < points_in(played.verdicts, weakest) { weakest = number }
  }

  weakest
}

fn points_in(verdicts: [Verdict], number: Int) -> Int {
  require 1 <= number <= verdicts.size / notes_per_phrase
  claim result == phrase_points(verdicts, number)

  verdicts[(number - 1) * notes_per_phrase..number * notes_per_phrase].sum(
    verdict => verdict.grade.points
  )
}

spec fn phrase_points(verdicts: [Verdict], number: Int) -> Int {
  if not (3 <= 3 * number <= verdicts.size) { return 0 }
  verdicts[3 * number - 3..3 * number].sum(verdict => points_for(verdict.grade))
}

spec fn points_for(grade: Grade) -> Int {
  match grade {
    :sweet => 3
    :fair => 2
    :rough => 1
    :lost => 0
  }
}
