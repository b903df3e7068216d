import ./level { Level }
import ./order { Call }
import ./performance { Cue, Melody, rehearse }
import ./tune { Seed, Tune }

const notes: Melody = [
  Note { start: 20, end: 160, dynamic: :mf },
  Note { start: 160, end: 300, dynamic: :mf },
]

fn at_once(calls: [Call]) -> List<Cue> { calls.map(call => Cue { tick: 0, call }) }

fn review_of(melody: Melody, bowing: [Cue]) -> List<Text> {
  var frame = Frame.new((80, 24))
  draw(edit frame, rehearse(melody, bowing), rehearse(melody, []))
  frame.text().lines().map(line => Text(line.trim_end()))
}

test "the review marks where the bow ran short, on the chart and in the list" {
  lines = review_of(notes, at_once([:faster, :faster, :faster]))
  expect lines[1] == " Feet are tapping. 1 note ran short, and nobody fell."
  expect lines[2] == " ".repeat(54) + "×".repeat(25)
  expect lines[15..17] == ["  1 mf sweet", "  2 mf rough ran short for 4.6 s"]
}

test "a note that gets going again is charged only for the time that it was short" {
  lines = review_of(notes, at_once([:reverse, :faster]) + [Cue { tick: 40, call: :reverse }])
  expect lines[15..17] == ["  1 mf lost  ran short for 1.2 s", "  2 mf lost  too soft"]
}

test "running short at the other end is marked below the chart" {
  lines = review_of(notes, at_once([:reverse, :faster]))
  expect lines[2].is_empty() and lines[11].trim() == "×".repeat(72)
}

test "a pileup is counted and marked" {
  lines = review_of(notes, at_once([:faster, :faster]) + [Cue { tick: 200, call: :reverse }])
  expect lines[1].ends_with("No note ran short, and there were 6 falls.")
  expect lines[3..11].join("").contains("@")
}

test "every note has a line, which says that it ran short exactly when it did" (
  level: Level,
  seed: Seed,
  dropped: u8,
) {
  composed = Tune.compose(level, seed)
  var bowing = copy composed.bowing
  _ = bowing.remove(dropped % bowing.size)

  samples = rehearse(composed.notes, bowing).samples
  lines = review_of(composed.notes, bowing)
  for index, wanted in composed.notes {
    entry = lines[15 + index % 8].pad_end(80)[1 + 39 * (index / 8)..][..39]
    expect entry.trim().starts_with("{index + 1} {wanted.dynamic.name} ")
    expect entry.contains("ran short")
      == samples[wanted.start..wanted.end].any(tick => tick.is_short)
  }
}
