import random
import ./bowings { at, at_once, two_long_notes }
import ./level { Level }
import ./note { Melody }
import ./order { Call, Cue }
import ./performance { rehearse }
import ./tune { Seed, Tune }

fn review_of(melody: Melody, bowing: [Cue]) -> List<Text> {
  var frame = Frame.new((80, 24))
  draw(edit frame, :whole_tune, rehearse(melody, bowing), rehearse(melody, []))
  frame.text().lines().map(line => Text(line.trim_end()))
}

test "the review marks where the bow ran short, on the chart and in the list" {
  lines = review_of(two_long_notes, at_once([:faster, :faster, :faster]))
  expect lines[1] == " Feet are tapping. 1 note ran short, and nobody fell."
  expect lines[2] == " ".repeat(53) + "×".repeat(26)
  expect lines[15..17] == ["  1 mf sweet", "  2 mf rough ran short for 4.6 s"]
}

test "a note that gets going again is charged only for the time that it was short" {
  lines = review_of(two_long_notes, at_once([:reverse, :faster]) + [at(40, :reverse)])
  expect lines[15..17] == ["  1 mf lost  ran short for 1.2 s", "  2 mf lost  too soft"]
}

test "running short at the other end is marked below the chart" {
  lines = review_of(two_long_notes, at_once([:reverse, :faster]))
  expect lines[2].is_empty() and lines[11].trim() == "×".repeat(72)
}

test "a pileup is counted and marked" {
  lines = review_of(two_long_notes, at_once([:faster, :faster]) + [at(200, :reverse)])
  expect lines[1].ends_with("No note ran short, and there were 6 falls.")
  expect lines[3..11].join("").contains("@")
}

test "every note has a line, which says that it ran short exactly when it did" (
  level: Level,
  seed: Seed,
  dropped: u8,
) {
  composed = Tune.compose(level, seed)
  var bowing = copy composed.bowing
  _ = bowing.remove(dropped % bowing.size)

  samples = rehearse(composed.notes, bowing).samples
  lines = review_of(composed.notes, bowing)
  for index, wanted in composed.notes {
    entry = lines[15 + index % 8].pad_end(80)[1 + 39 * (index / 8)..][..39]
    expect entry.trim().starts_with("{index + 1} {wanted.dynamic.name} ")
    expect entry.contains("ran short")
      == samples[wanted.start..wanted.end].any(tick => tick.is_short)
  }
}

test "one tick of running short is marked, wherever it comes" {
  (tick, (position, row)) = (each(0..144), each((0, 11), (30_000, 2)))
  var samples = List.filled(144, Sample {}), frame = Frame.new((80, 24))
  samples[tick] = Sample { position, is_short: true }
  draw_mishaps(edit frame, Timeline.new([Note { start: 20, end: 120, dynamic: :p }], 144), samples)
  expect frame.text().lines()[row] == " ".repeat(7 + tick / 2) + "×"
  expect frame.text().count("×") == 1
}

// Where the chart puts each tick of `two_long_notes`, which cover the columns from 4 to 36 and from
// 36 to 67.
table column_for(tick: Int) -> Int {
  0..=19    => tick * 4 / 20
  20..=159  => 4 + (tick - 20) * 32 / 140
  160..=299 => 36 + (tick - 160) * 31 / 140
  else      => 67 + (tick - 300) * 5 / 20
}

test "the finished review shows every mark and no other, and counts the notes that ran short" (
  steps: List<(Call, u8)>,
) {
  var bowing = at_once(each([Call.reverse, :faster], [Call.faster, :faster, :faster, :faster]))
  for (call, pause) in steps {
    bowing.push(Cue { tick: bowing[bowing.size - 1].tick + pause, call })
  }

  samples = rehearse(two_long_notes, bowing).samples
  var above = List.filled(80, " "), below = List.filled(80, " ")
  for tick, sample in samples {
    edit row = if sample.position == 0 { below } else { above }
    if sample.is_short { row[7 + column_for(tick)] = "×" }
  }

  lines = review_of(two_long_notes, bowing)
  expect lines[2] == above.join("").trim_end() and lines[11] == below.join("").trim_end()

  short =
    two_long_notes.count(wanted => samples[wanted.start..wanted.end].any(tick => tick.is_short))
  expect lines[1].contains(["No note ran short", "1 note ran short", "2 notes ran short"][short])
}

// The screen's row for a position of the bow. The chart's 32 dots run from 30 m down to 0 m.
table row_for(position: Int) -> Int {
  26_130..=30_000 => 3
  22_259..=26_129 => 4
  18_388..=22_258 => 5
  14_517..=18_387 => 6
  10_646..=14_516 => 7
  6775..=10_645   => 8
  2904..=6774     => 9
  else            => 10
}

// The column and row of every @ above the legend.
fn pileup_marks(lines: [Text]) -> Set<(Int, Int)> {
  var marks = Set<(Int, Int)>()
  for row, line in lines[..13] {
    for column, glyph in line.char_list() {
      if glyph == '@' { marks.add((column, row)) }
    }
  }

  marks
}

test "the finished review has an @ wherever someone fell, and nowhere else" (
  steps: List<(Call, u8)>,
) {
  var bowing = at_once(List.filled(each(2..=4), Call.faster))
  for (call, pause) in steps {
    bowing.push(Cue { tick: bowing[bowing.size - 1].tick + pause, call })
  }

  var falls = Set<(Int, Int)>()
  for tick, sample in rehearse(two_long_notes, bowing).samples {
    if sample.falls > 0 { falls.add((7 + column_for(tick), row_for(sample.position))) }
  }

  expect pileup_marks(review_of(two_long_notes, bowing)) == falls
}

test "a pileup is marked at the bow's height, however far along that is" {
  bowing = at_once([:faster, :faster]) + [at(20 * each(1..=14), :reverse)]
  fallen = rehearse(two_long_notes, bowing).samples.filter(sample => sample.falls > 0)
  rows = pileup_marks(review_of(two_long_notes, bowing)).map(((_, row)) => row)
  expect not rows.is_empty()
  expect Set.of(rows) == Set.of(fallen.map(sample => row_for(sample.position)))
}

test "a note that's short only on its last tick is named, and the next one isn't" {
  run = at_once([:faster, :faster, :faster])
  first_short =
    rehearse(two_long_notes, run).samples.find_where(tick => tick.is_short) else panic("no end")
  melody: Melody = [
    Note { start: 20, end: first_short + 1, dynamic: :mf },
    Note { start: 280, end: 320, dynamic: :p },
  ]
  turn = [Call.slower, :slower, :reverse].map(call => Cue { tick: 220, call })
  lines = review_of(melody, run + turn)
  expect lines[15..17] == ["  1 mf fair  ran short for 0.1 s", "  2 p  sweet"]
  expect lines[12].trim() == "1".pad_end(40, '-') + " ".repeat(15) + "2".pad_end(8, '-')
}

test "running short between notes is on the chart, and in no note's line" {
  melody: Melody = [Note { start: 100, end: 140, dynamic: :p }]
  lines = review_of(melody, at_once([:reverse, :faster]) + [at(20, :reverse)])
  expect lines[11].contains("×")
  expect lines[1].contains("No note ran short") and lines[15] == "  1 p  sweet"
}

test "the chart climbs with the bow, over the old fiddler's line" {
  lines = review_of(two_long_notes, at_once([:faster, :faster, :faster]))
  expect lines[3].starts_with(" 30 m ┐") and lines[3].ends_with("⠉".repeat(25))

  // The old fiddler in these tests never moves.
  expect lines[10].starts_with("  0 m ┘") and lines[10].ends_with("⣀".repeat(60))
}

// The notes' numbers, as they read under the chart.
fn numbers_in(lines: [Text]) -> Text { lines[12].replace("-", " ").words().list().join(" ") }

test "a sweet note has no × over it, though the bow ran short just before it" {
  composed = Tune.compose(:royal, 0)
  var bowing = copy composed.bowing
  expect bowing[9].call == :reverse
  bowing[9].tick += 20

  lines = review_of(composed.notes, bowing)
  expect lines[1].contains("No note ran short") and lines[20].starts_with("  6 mf sweet")
  column = lines[12].find('6') else panic("note 6 has no number")
  expect lines[2].contains("×") and lines[2].char_list()[column] == ' '
}

test "short notes that are close together keep their own numbers" {
  composed = Tune.compose(:royal, each(1, 4))
  expect numbers_in(review_of(composed.notes, composed.bowing))
    == "1 2 3 4 5 6 7 8 9 10 11 12 13 14 15"
}

// Reads the columns of each number and its dashes, and returns where those begin and end.
fn note_edges_in(lines: [Text]) -> List<Int> {
  row = lines[12] + " "
  var edges = List<Int>()
  for column in 1..row.size {
    starts = row[column].is_digit() and not row[column - 1].is_digit()
    if row[column - 1] != ' ' and (starts or row[column] == ' ') { edges.push(column) }
    if starts { edges.push(column) }
  }

  edges
}

// The ticks at which the playing and each of its notes begin and end, in order.
fn edge_ticks(played: Performance) -> List<Int> {
  notes = played.notes.flat_map(wanted => [Int(wanted.start), wanted.end])
  [Int(played.start)] + notes + [played.now()]
}

// Between each two of those edges, which are in these columns, there's a × at an end of the chart
// exactly when the bow ran short at that end.
fn expect_short_marks(played: Performance, lines: [Text], columns: [Int]) {
  ticks = edge_ticks(played)
  expect columns.size == ticks.size

  for i in 1..ticks.size {
    samples = played.samples[ticks[i - 1]..ticks[i]]
    for (row, position) in [(2, 30_000), (11, 0)] {
      expect lines[row].pad_end(80).char_list()[columns[i - 1]..columns[i]].has('×')
        == samples.any(tick => tick.is_short and tick.position == position)
    }
  }
}

test "every note of a tune has its own number under the chart" (seed: Seed) {
  composed = Tune.compose(each(Level.all), seed)
  expect numbers_in(review_of(composed.notes, composed.bowing))
    == List.filled_by(composed.notes.size, index => "{index + 1}").join(" ")
}

test "there's a × over a note, or between two, exactly when the bow ran short then" (seed: Seed) {
  composed = Tune.compose(each(Level.all), seed)
  var rng = random.new(seed)
  bowing = composed.bowing.map(cue => Cue { ..cue, tick: cue.tick + rng.below(40) })

  lines = review_of(composed.notes, bowing)
  expect_short_marks(rehearse(composed.notes, bowing), lines, [0] + note_edges_in(lines) + [80])
}

// Plays Barn practice #0 by its first few hints and then by the calls, and reads the third note's
// line. That's an mp, which lasts from tick 285 to tick 465.
fn long_note_line(hints: Size, calls: [Cue]) -> Text {
  composed = Tune.compose(:barn, 0)
  review_of(composed.notes, composed.bowing[..hints] + calls)[17]
}

test "a turn in the middle of a note is named, and not the slowing down for it" {
  expect long_note_line(6, [at(360, :slower), at(380, :reverse), at(380, :faster)])
    == "  3 mp rough broken by a turn"
}

test "a bow that stops and goes on the same way fell silent" {
  expect long_note_line(6, [at(340, :slower), at(380, :slower), at(400, :faster), at(400, :faster)])
    == "  3 mp rough fell silent"
}

test "a call to reverse that the bow never follows isn't a turn" {
  stop: List<Cue> = [at(340, :slower), at(360, :slower), at(380, :reverse)]
  expect long_note_line(6, stop + [at(390, :reverse), at(400, :faster), at(400, :faster)])
    == "  3 mp rough fell silent"
}

test "a scrape that splits a note is named, though the note was too soft for longer" {
  expect long_note_line(6, [at(340, :slower), at(360, :press), at(380, :press), at(380, :faster)])
    == "  3 mp rough scraped"
}

test "running short is named before a turn" {
  expect long_note_line(6, [at(300, :slower), at(320, :reverse), at(320, :faster)])
    == "  3 mp rough ran short for 1.9 s"
}

test "a turn that leaves most of the note unbroken isn't named" {
  expect long_note_line(4, [at(290, :reverse)]) == "  3 mp rough too soft"
}

// Practices a phrase by calls whose ticks count from its start.
fn practice_of(composed: Tune, number: Int, calls: [Cue]) -> Performance {
  var played = Performance.of_phrase(composed.notes, composed.bowing, number)
  bowing = calls.map(cue => Cue { ..cue, tick: played.start + cue.tick })
  while not played.is_over() { played.follow(bowing) }
  played
}

fn practice_review_of(composed: Tune, played: Performance) -> List<Text> {
  var frame = Frame.new((80, 24))
  number = played.earlier_notes.size / 3 + 1
  draw(edit frame, :phrase(number), played, rehearse(played.notes, composed.bowing))
  frame.text().lines().map(line => Text(line.trim_end()))
}

test "a practice's chart is marked in its own time, over the tune's numbers" (
  level: Level,
  seed: Seed,
  choice: u8,
) {
  composed = Tune.compose(level, seed)
  number = 1 + choice % level.phrases
  var rng = random.new(seed)
  calls = List.filled_by(20, _ => Cue { tick: rng.below(400), call: Call.all[rng.below(4)] })
  played = practice_of(composed, number, calls)
  lines = practice_review_of(composed, played)
  expect numbers_in(lines) == "{3 * number - 2} {3 * number - 1} {3 * number}"

  columns = [7] + note_edges_in(lines) + [79]
  expect_short_marks(played, lines, columns)

  ticks = edge_ticks(played)
  for i in 1..ticks.size {
    even_column = 7 + (ticks[i] - played.start) * 72 / (played.now() - played.start)
    expect (columns[i] - even_column).abs() <= 1
    for row in 3..11 {
      expect lines[row].pad_end(80).char_list()[columns[i - 1]..columns[i]].has('@')
        == played.samples[ticks[i - 1]..ticks[i]].any(
          tick => tick.falls > 0 and row_for(tick.position) == row
        )
    }
  }
}

test "the old fiddler's line is for the practice's own time" {
  composed = Tune.compose(:barn, 0)
  hints =
    composed.bowing.filter(cue => cue.tick >= 405).map(cue => Cue { ..cue, tick: cue.tick - 405 })
  followed = practice_review_of(composed, practice_of(composed, 2, hints))

  // A player who follows the hints covers that line, so no second line shows.
  for column in 7..79 {
    dotted = followed[3..11].count(line => line.pad_end(80).char_list()[column] != ' ')
    expect dotted is 1 | 2
  }

  // It still shows when the player has gone off to the far end, and it finishes at 24 m.
  strayed = practice_review_of(composed, practice_of(composed, 2, []))
  expect strayed[3].ends_with("⠉".repeat(40)) and strayed[4].char_count() == 79
  expect strayed[5..11] == followed[5..11]
}

test "a practice's entry has the hair that the note needs, and what each player had and used" {
  composed = Tune.compose(:barn, 0)
  expect practice_review_of(composed, practice_of(composed, 2, []))[15..22] == [
    "  4 mf lost  ran short for 3.0 s    needs 6/9 m     had 0 m    used 0 m",
    "                                    old fiddler     had 21 m   used 9 m",
    "  5 mp lost  ran short for 2.0 s    needs 4 m       had 0 m    used 0 m",
    "                                    old fiddler     had 10 m   used 4 m",
    "  6 mf lost  ran short for 4.0 s    needs 8/12 m    had 0 m    used 0 m",
    "                                    old fiddler     had 20 m   used 12 m",
    "",
  ]
}

test "a call at the very moment that a note begins counts toward what it had" {
  composed = Tune.compose(:barn, 0)
  (delay, had) = each((-1, "had 0 m "), (0, "had 0 m "), (1, "had 30 m "))
  played = practice_of(composed, 1, [at(composed.notes[0].start + delay, :reverse)])
  expect practice_review_of(composed, played)[15].contains(had)
}

test "what was had rounds down, and what was used counts both ways and rounds halves up" {
  expect meters_had([Sample { hair_before: 9999 }, Sample { hair_before: 10_000 }]) == 9
  expect meters_had([Sample { hair_before: 10_000 }, Sample { hair_before: 9999 }]) == 10

  out = List.filled(10, Sample { travel: 140 })
  expect meters_used(out + [Sample { travel: -99 }]) == 1
  expect meters_used(out + [Sample { travel: -100 }]) == 2
}
