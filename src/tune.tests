import ./performance { Performance }
import ./stroke { hair_needed }

fn Tune.played_by(self, bowing: [Cue]) -> Performance { rehearse(@notes, bowing) }

test "the bowing holds every tick of every note, with no trouble" (level: Level, seed: Seed) {
  composed = Tune.compose(level, seed)
  played = composed.played_by(composed.bowing)
  expect composed.notes.size == 3 * level.phrases
  expect played.score() == 100 and played.falls() == 0
  for each_note in composed.notes {
    held = played.samples[each_note.start..each_note.end]
    expect held.all(sample => sample.tone == :clean(each_note.dynamic))
  }
}

test "a seed always makes the same tune, and the next seed another" {
  expect Tune.compose(:market, 7) == Tune.compose(:market, 7)
  expect Tune.compose(:market, 7).notes != Tune.compose(:market, 8).notes
}

test "a bowing never asks for more than four calls a second" {
  bowing = Tune.compose(each(Level.all), each(0..5)).bowing
  for i in 1..bowing.size { expect bowing[i].tick - bowing[i - 1].tick >= 5 }
}

test "a player who's up to a tenth of a second out on every call still does well" {
  composed = Tune.compose(each(Level.all), each(0..10))
  var rng = random.new(composed.seed)
  sloppy = composed.bowing.map(cue => Cue { ..cue, tick: cue.tick + rng.between(-2, 2) })
  expect composed.played_by(sloppy).score() >= 90
}

test "no tune fits in one bow" {
  composed = Tune.compose(each(Level.all), each(0..5))
  expect composed.notes.sum(wanted => hair_needed(wanted)[0]) > 30_000
}

test "a bowing with a call missing isn't flawless" {
  composed = Tune.compose(:wedding, 1)
  turn = composed.bowing.find_where(cue => cue.call is :reverse) else panic("it never turns")
  expect not is_flawless(composed.notes, composed.bowing[..turn] + composed.bowing[turn + 1..])
}
