import ./bowings { at, at_once, two_long_notes }
import ./level { Level }
import ./note { Fault }
import ./scoring { score_of }
import ./tune { Seed, Tune }

const sweet = Verdict { grade: :sweet, fault: none }

test "a light, fast bow runs short where a slow, pressed one lasts" {
  spendthrift = rehearse(two_long_notes, at_once([:faster, :faster, :faster]))
  expect spendthrift.verdicts == [sweet, Verdict { grade: :rough, fault: :ran_short }]
  expect score_of(spendthrift) == 66

  thrifty = rehearse(two_long_notes, at_once([:faster, :faster, :press]))
  expect thrifty.verdicts == [sweet, sweet] and score_of(thrifty) == 100
}

test "running short between notes isn't held against either" {
  notes: Melody = [
    Note { start: 20, end: 140, dynamic: :mf },
    Note { start: 300, end: 340, dynamic: :p },
  ]
  turn = [at(230, :slower), at(235, :slower), at(270, :reverse)]
  played = rehearse(notes, at_once([:faster, :faster, :faster]) + turn)
  expect played.samples.any(sample => sample.is_short)
  expect played.verdicts == [sweet, sweet]
}

test "a turn counts from the note's first tick, and not before" {
  turn_and_stop = [at(0, :faster), at(200, :reverse), at(240, :slower), at(280, :faster)]
  samples = rehearse(two_long_notes, turn_and_stop).samples
  last_right = samples.find_last_where(sample => sample.travel > 0) else panic("it never moved")

  (start, fault) = each((last_right, Fault.turned), (last_right + 1, Fault.silent))
  played = rehearse([Note { start, end: 320, dynamic: :p }], turn_and_stop)
  expect played.verdicts[0].fault == fault
}

test "a note is graded on its last tick" {
  var performance = Performance.new(two_long_notes)
  for _ in 0..159 { performance.step() }
  expect performance.verdicts.is_empty()

  performance.step()
  expect performance.verdicts == [Verdict { grade: :lost, fault: :silent }]
}

test "playing on past the end grades nothing again" {
  var performance = rehearse(two_long_notes, [])
  graded = performance.verdicts
  performance.call(:faster)
  for _ in 0..100 { performance.step() }
  expect performance.verdicts == graded and score_of(performance) == 0
}

test "a performance records what a fiddle of its own does with the same calls" (
  steps: List<(Call, u8)>,
) {
  var performance = Performance.new(two_long_notes), alone = Fiddle.new()
  for (call, pause) in steps {
    performance.call(call)
    alone.call(call)
    for _ in 0..pause {
      performance.step()
      expect performance.latest_sample() == alone.step()
    }
  }
}

test "a phrase starts with the tune, or 3 seconds before the previous one ends" {
  (level, seed, number, start, ticks) = each(
    (Level.barn, 0, 1, 0, 485),
    (Level.barn, 0, 2, 405, 410),
    (Level.royal, 4242, 5, 1620, 560),
  )
  composed = Tune.compose(level, seed)
  practice = Performance.of_phrase(composed.notes, composed.bowing, number)
  expect practice.now() == start and practice.duration() - start == ticks
}

test "a phrase plays just as the whole tune does, if the old fiddler called it until then" (
  level: Level,
  seed: Seed,
  choice: u8,
  steps: List<(Call, u8)>,
) {
  composed = Tune.compose(level, seed)
  number = 1 + choice % level.phrases
  var practice = Performance.of_phrase(composed.notes, composed.bowing, number)
  var calls = List<Cue>(), tick = practice.start
  for (call, pause) in steps {
    calls.push(Cue { tick, call })
    tick += pause
  }

  whole = rehearse(composed.notes, composed.bowing.filter(cue => cue.tick < practice.start) + calls)
  while not practice.is_over() { practice.follow(calls) }
  expect practice.samples == whole.samples[..composed.notes[3 * number - 1].end + 20]
  expect practice.verdicts == whole.verdicts[3 * number - 3..3 * number]
}

test "following the hints plays every phrase flawlessly" (level: Level, seed: Seed) {
  composed = Tune.compose(level, seed)
  for number in 1..=level.phrases {
    var practice = Performance.of_phrase(composed.notes, composed.bowing, number)
    while not practice.is_over() { practice.follow(composed.bowing) }
    expect practice.verdicts == [sweet, sweet, sweet] and score_of(practice) == 100
    expect practice.falls() == 0 and not practice.samples.any(sample => sample.is_short)
  }
}

test "a practice keeps every call, the old fiddler's and then the player's" {
  composed = Tune.compose(:barn, 0)
  var practice = Performance.of_phrase(composed.notes, composed.bowing, 2)
  practice.call(:press)
  practice.step()
  practice.call(:slower)
  practice.call(:reverse)
  expect practice.cues[..6] == composed.bowing[..6]
  expect practice.cues[6..] == [at(405, :press), at(406, :slower), at(406, :reverse)]
}

test "backing up goes back 3 seconds, but not past the start or the end of a graded note" {
  // This phrase starts at 405. The ungraded note ends at 465, and its own at 590, 650 and 795.
  (from, to, graded) = each(
    (405, 405, 0),
    (464, 405, 0),
    (466, 406, 0),
    (589, 529, 0),
    (590, 590, 1),
    (649, 590, 1),
    (650, 650, 2),
    (709, 650, 2),
    (711, 651, 2),
    (814, 795, 3),
  )
  composed = Tune.compose(:barn, 0)
  var practice = Performance.of_phrase(composed.notes, composed.bowing, 2)
  while practice.now() < from { practice.follow(composed.bowing) }
  practice.back_up()
  expect practice.now() == to and practice.verdicts == List.filled(graded, sweet)
}

type Move = call(Call) | wait(u8) | back_up

test "backing up gives just the performance that there was on reaching that moment" (
  level: Level,
  seed: Seed,
  choice: u8,
  moves: List<Move>,
) {
  composed = Tune.compose(level, seed)
  var practice = Performance.of_phrase(composed.notes, composed.bowing, 1 + choice % level.phrases)

  // The model keeps a whole copy of each moment, from before any call was made at it.
  var moments: List<Performance> = [practice]
  for move in moves {
    match move {
      :call(call) => practice.call(call)
      :wait(ticks) => for _ in 0..ticks {
        if practice.is_over() { break }
        practice.step()
        moments.push(practice)
      }
      :back_up => {
        for _ in 0..60 {
          if moments.size > 1 and moments[moments.size - 2].verdicts == practice.verdicts {
            _ = moments.pop()
          }
        }

        practice.back_up()
        expect practice == moments[moments.size - 1]
      }
    }
  }
}
