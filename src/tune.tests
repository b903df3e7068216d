import ./bowings { at }
import ./note { Note }
import ./performance { Performance }
import ./scoring { score_of }
import ./stroke { hair_needed }

fn Tune.played_by(self, bowing: [Cue]) -> Performance { rehearse(@notes, bowing) }

test "the bowing holds every tick of every note, with no trouble" (level: Level, seed: Seed) {
  composed = Tune.compose(level, seed)
  played = composed.played_by(composed.bowing)
  expect composed.notes.size == 3 * level.phrases
  expect score_of(played) == 100 and played.falls() == 0
  for each_note in composed.notes {
    held = played.samples[each_note.start..each_note.end]
    expect held.all(sample => sample.tone == :clean(each_note.dynamic))
  }
}

test "a seed always makes the same tune, and the next seed another" {
  expect Tune.compose(:market, 7) == Tune.compose(:market, 7)
  expect Tune.compose(:market, 7).notes != Tune.compose(:market, 8).notes
}

test "a bowing never asks for more than four calls a second" {
  bowing = Tune.compose(each(Level.all), each(0..5)).bowing
  for i in 1..bowing.size { expect bowing[i].tick - bowing[i - 1].tick >= 5 }
}

test "a player who's up to a tenth of a second out on every call still does well" {
  composed = Tune.compose(each(Level.all), each(0..10))
  var rng = random.new(composed.seed)
  sloppy = composed.bowing.map(cue => Cue { ..cue, tick: cue.tick + rng.between(-2, 2) })
  expect score_of(composed.played_by(sloppy)) >= 90
}

test "no tune fits in one bow" {
  composed = Tune.compose(each(Level.all), each(0..5))
  expect composed.notes.sum(wanted => hair_needed(wanted)[0]) > 30_000
}

test "a bowing with a call missing isn't flawless" {
  composed = Tune.compose(:wedding, 1)
  turn = composed.bowing.find_where(cue => cue.call is :reverse) else panic("it never turns")
  expect not is_flawless(composed.notes, composed.bowing[..turn] + composed.bowing[turn + 1..])
}

// A soft note that's sweet in each of the tests below, whatever goes wrong around it.
const soft_note: Melody = [Note { start: 300, end: 340, dynamic: :p }]

test "a bowing that only piles up between notes isn't flawless" {
  bowing = [at(0, :faster), at(0, :faster), at(150, :reverse), at(170, :slower)]
  played = rehearse(soft_note, bowing)
  expect score_of(played) == 100 and played.samples.all(sample => not sample.is_short)
  expect played.falls() > 0 and not is_flawless(soft_note, bowing)
}

test "a bowing that only runs short between notes isn't flawless" {
  bowing = [at(0, :reverse), at(0, :faster), at(20, :reverse)]
  played = rehearse(soft_note, bowing)
  expect score_of(played) == 100 and played.falls() == 0
  expect played.samples.any(sample => sample.is_short) and not is_flawless(soft_note, bowing)
}

test "a bowing that's only a little late isn't flawless, and one that's on time is" {
  late = [at(305, :faster)]
  expect rehearse(soft_note, late).verdicts[0].grade == :fair
  expect not is_flawless(soft_note, late) and is_flawless(soft_note, [at(280, :faster)])
}

// Tune.compose tries until a draft fits, so this says what's wrong where other tests would hang.
test "at every level, a good share of the drafts are playable" {
  level = each(Level.all)
  var rng = random.new(1), playable = 0
  for _ in 0..20 {
    draft = composer.draft_tune(level, edit rng) else continue
    expect is_flawless(draft.notes, draft.bowing)
    playable += 1
  }

  expect playable >= 5
}

test "a bowing ends every note with the level's spare hair in hand" (level: Level, seed: Seed) {
  composed = Tune.compose(level, seed)
  samples = composed.played_by(composed.bowing).samples
  for each_note in composed.notes {
    (first, last) = (samples[each_note.start].position, samples[each_note.end - 1].position)
    expect (if last > first { 30_000 - last } else { last }) >= level.spare_hair
  }
}

test "the hair on a note's label is what the bowing really uses" (level: Level, seed: Seed) {
  composed = Tune.compose(level, seed)
  samples = composed.played_by(composed.bowing).samples
  for each_note in composed.notes {
    used = (samples[each_note.end - 1].position - samples[each_note.start - 1].position).abs()
    expect hair_needed(each_note).any(labeled => (labeled - used).abs() < 250)
  }
}

test "a bowing saves up the level's hair before each long note" (level: Level, seed: Seed) {
  composed = Tune.compose(level, seed)
  samples = composed.played_by(composed.bowing).samples
  for index in 2..composed.notes.size by 3 {
    (previous, long) = (composed.notes[index - 1], composed.notes[index])
    goes_right = samples[long.end - 1].position > samples[long.start].position
    expect samples[previous.end - 1..long.start].any(sample => {
      (if goes_right { 30_000 - sample.position } else { sample.position }) >= level.long_hair
    })
  }
}
