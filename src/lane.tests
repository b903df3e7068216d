// Returns the lane partway through three notes, after these calls were made at the start.
fn lane_after(calls: [Call], ticks: Int) -> List<Text> {
  var shown = Performance.new([
    Note { start: 20, end: 60, dynamic: :mp, pitch: 0 },
    Note { start: 80, end: 120, dynamic: :mf, pitch: 4 },
    Note { start: 140, end: 180, dynamic: :ff, pitch: 7 },
  ])
  for call in calls { shown.call(call) }
  for _ in 0..ticks { shown.step() }

  var frame = Frame.new((80, 8))
  draw(edit frame, 0, shown)
  frame.text().lines().map(line => Text(line.trim_end()))
}

test "the ribbon follows the melody, and leaves a shadow where it's too thin" {
  expect lane_after([:faster, :faster], 100) == [
    "      sweet         mf      ff 8m",
    "                    │       ████████",
    "                    │       ████████",
    "                ░░░░▄▄▄▄    ████████",
    "               ▄████████    ▀▀▀▀▀▀▀▀",
    "             ▄█▀    │",
    "▀▀███████████▀      │",
    "                    │",
  ]
}

test "a note is labeled with the hair that each of its strokes takes" {
  expect lane_after([], 0)[0].trim() == "mp 4m       mf 4/6m     ff 8m"
}

test "each kind of trouble has its own mark, which needs no color" {
  run = [Call.faster, :faster, :faster, :faster]
  expect lane_after([], 100).join("").contains("····")
  expect lane_after([:faster, :press], 100).join("").contains("▚▚▚▚")
  expect lane_after(run, 100).join("").contains("~~~~")
  expect lane_after(run, 190).join("").contains("××××")
}

test "hints show which way each press and reverse goes" {
  calls = [Call.faster, :press, :press, :slower, :reverse, :reverse]
  var frame = Frame.new((80, 1))
  draw_hints(edit frame, 0, List.filled_by(6, i => Cue { tick: 10 * i + 10, call: calls[i] }), 0)
  expect frame.text().trim() == "┴ ↑ ● ○ ↓ ← →"
}
