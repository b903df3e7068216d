import extra/tui { Color }
import ./bowings { at }
import ./tune { Tune }

// Returns the lane partway through three notes, after these calls were made at the start.
fn lane_after(calls: [Call], ticks: Int) -> List<Text> {
  var shown = Performance.new([
    Note { start: 20, end: 60, dynamic: :mp, pitch: 0 },
    Note { start: 80, end: 120, dynamic: :mf, pitch: 4 },
    Note { start: 140, end: 180, dynamic: :ff, pitch: 7 },
  ])
  for call in calls { shown.call(call) }
  for _ in 0..ticks { shown.step() }
  lane_of(shown)
}

test "the ribbon follows the melody, and leaves a shadow where it's too thin" {
  expect lane_after([:faster, :faster], 100) == [
    "      sweet         mf      ff 8m",
    "                    │       ████████",
    "                    │       ████████",
    "                ░░░░▄▄▄▄    ████████",
    "               ▄████████    ▀▀▀▀▀▀▀▀",
    "             ▄█▀    │",
    "·▀███████████▀      │",
    "                    │",
  ]
}

test "a note is labeled with the hair that each of its strokes takes" {
  expect lane_after([], 0)[0].trim() == "mp 4m       mf 4/6m     ff 8m"
}

test "each kind of trouble has its own mark, which needs no color" {
  run = [Call.faster, :faster, :faster, :faster]
  expect lane_after([], 100).join("").contains("····")
  expect lane_after([:faster, :press], 100).join("").contains("▚▚▚▚")
  expect lane_after(run, 100).join("").contains("~~~~")
  expect lane_after(run, 190).join("").contains("××××")
}

test "hints show which way each press and reverse goes" {
  calls = [Call.faster, :press, :press, :slower, :reverse, :reverse]
  var frame = Frame.new((80, 1))
  draw_hints(edit frame, 0, List.filled_by(6, i => at(10 * i + 10, calls[i])), 0)
  expect frame.text().trim() == "┴ ↑ ● ○ ↓ ← →"
}

// Returns how many half rows of a column are filled, and the colors that they're filled with.
fn band_in(frame: Frame, column: Int) -> (Int, List<Color>) {
  var halves = 0, colors = List<Color>()
  for runs in frame.runs() {
    cells = runs.flat_map(run => run.text.char_list().map(glyph => (glyph, run.style.color)))
    (glyph, color) = cells.get(column) else continue
    if glyph is '█' | '▀' | '▄' {
      halves += if glyph == '█' { 2 } else { 1 }
      colors.push_unique(color)
    }
  }

  (halves, colors)
}

test "the ribbon has the thickness and the color of what's played, whatever the note asks for" {
  (pace, is_pressing, heard, halves) = each(
    (1, false, Dynamic.p, 1),
    (2, false, Dynamic.mp, 2),
    (3, false, Dynamic.mf, 3),
    (2, true, Dynamic.mf, 3),
    (3, true, Dynamic.f, 5),
    (4, true, Dynamic.ff, 7),
  )
  wanted = Note { start: 20, end: 200, dynamic: each(Dynamic.all), pitch: each(0..=7) }
  var shown = Performance.new([wanted]), frame = Frame.new((80, 8))
  for _ in 0..pace { shown.call(:faster) }
  if is_pressing { shown.call(:press) }
  for _ in 0..100 { shown.step() }

  draw(edit frame, 0, shown)
  for column in 10..20 {
    expect band_in(frame, column) == (halves, [dynamic_color(heard)])
  }

  // Where the note is still to come, it's as thick as the ribbon only if that's played right.
  expect (band_in(frame, 25) == band_in(frame, 19)) == (heard == wanted.dynamic)
}

test "each note that has gone by is labeled with its own grade" {
  expect lane_after([:faster, :faster], 120)[0].words().list()[..2] == ["sweet", "rough"]
}

// Returns the verdict on one note, and the lane as that note ends.
fn turning_in(wanted: Note, pace: Size, turn: Size) -> (Verdict, Text) {
  bowing = List.filled(pace, at(0, :faster)) + [at(turn, :reverse)]
  var shown = Performance.new([wanted]), frame = Frame.new((80, 8))
  for _ in 0..wanted.end { shown.follow(bowing) }
  draw(edit frame, 0, shown)
  (shown.verdicts[0], frame.text())
}

test "a quick turn that breaks a note leaves a gap in the ribbon" {
  (verdict, screen) = turning_in(Note { start: 60, end: 140, dynamic: :mp }, pace: 2, turn: 102)
  expect verdict.grade == :fair and screen.contains("·")
}

test "a note that only just runs short has a × in the ribbon" {
  (verdict, screen) = turning_in(Note { start: 560, end: 640, dynamic: :p }, pace: 1, turn: 603)
  expect verdict.fault == :ran_short and screen.contains("×")
}

// The pauses are short, so that the tone often changes within a column.
type Pause = Int where 0 <= it <= 12

test "a column has a × if the bow ran short in it, and a band only if the tone never broke" (
  steps: List<(Call, Pause)>,
) {
  var shown = Performance.new([Note { start: 0, end: 1, dynamic: :p }]), frame = Frame.new((80, 8))
  for (call, pause) in [(Call.faster, Pause(12))] + steps {
    shown.call(call)
    for _ in 0..pause { shown.step() }
  }

  draw(edit frame, 0, shown)
  rows = frame.text().lines().map(line => line.pad_end(80).char_list())
  for age in 1..=min(shown.now() / 5, 20) {
    ticks = shown.samples[5 * (shown.now() / 5 - age)..][..5]
    expect rows.any(row => row[20 - age] == '×') == ticks.any(tick => tick.is_short)
    expect (band_in(frame, 20 - age).0 > 0)
      == ticks.all(tick => tick.tone is :clean(_) and not tick.is_short)
  }
}

fn lane_of(shown: Performance) -> List<Text> {
  var frame = Frame.new((80, 8))
  draw(edit frame, 0, shown)
  frame.text().lines().map(line => Text(line.trim_end()))
}

test "the long note that's ending is drawn as in the whole tune, but gets no grade" {
  composed = Tune.compose(:barn, 0)
  var practice = Performance.of_phrase(composed.notes, composed.bowing, 2)
  var whole = Performance.new(composed.notes)
  for _ in 0..practice.start { whole.follow(composed.bowing) }
  expect lane_of(practice) == lane_of(whole) and practice.current_note() == composed.notes[2]

  for _ in 0..60 {
    practice.follow(composed.bowing)
    whole.follow(composed.bowing)
  }

  expect practice.current_note() == composed.notes[3] and lane_of(whole)[0].contains("sweet")
  expect lane_of(practice)[0] == lane_of(whole)[0].replace("sweet", "     ")
  expect lane_of(practice)[1..] == lane_of(whole)[1..]
}

test "a later phrase's notes aren't drawn" {
  composed = Tune.compose(:barn, 0)
  var practice = Performance.of_phrase(composed.notes, composed.bowing, 1)
  for _ in 0..composed.notes[2].end { practice.follow(composed.bowing) }
  expect lane_of(practice)[0].trim() == "sweet"
  expect lane_of(practice)[1..].all(line => line.ends_with("│"))
}
