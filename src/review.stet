// The screen after a tune or a phrase: a chart of the bow's journey, and a line for each note.
import extra/tui { Frame, Style }
import ./bow { bow_length }
import ./fiddle { Sample }
import ./note { Note, Verdict }
import ./paint {
  alarm, dynamic_color, faint, grade_style, hair_label, meters, plain, put_keys, seconds, strong,
  tone_style,
}
import ./performance { Performance }
import ./phrase { Piece }
import ./scoring { score_of }
import ./timeline { Span, Timeline }

const chart_left = 7
const chart_top = 3
const chart_rows = 8
const offer_row = 14
const list_top = 15
const list_rows = 8
const list_left = 1
const entry_columns = 39
const rows_per_budget = 2
const needs_column = 36
const had_column = 52

// A braille character is a grid of dots, two across and four down. These are their bits.
const dot_bits: [[u32; 2]; 4] = [[0x01, 0x08], [0x02, 0x10], [0x04, 0x20], [0x40, 0x80]]
const blank_braille: u32 = 0x2800

// `old_fiddler` is the same notes as the tune's own bowing plays them.
pub fn draw(edit frame: Frame, piece: Piece, played: Performance, old_fiddler: Performance) {
  // What's marked and listed is the player's performance, and each note has its own verdict.
  claim draw_mishaps(samples: played.samples[played.start..]) called
  claim before draw_mishaps(_, _, samples) { samples == played.samples[played.start..] }
  claim every graded in 0..played.verdicts.size {
    draw_entry(number: played.earlier_notes.size + graded + 1) called
  }

  claim before draw_entry(_, column, row, number, wanted, verdict, _) {
    index = number - played.earlier_notes.size - 1
    0 <= index < played.verdicts.size
      and is_cell_for_entry(piece, index, column, row)
      and wanted == played.notes[index]
      and verdict == played.verdicts[index]
  }

  // The marks and the notes' numbers go on the same axis, which is made from these notes.
  claim before draw_mishaps(_, used, _) {
    used == Timeline.new(played.notes, played.duration(), played.start)
  }

  claim every graded in 0..played.verdicts.size {
    draw_span(number: played.earlier_notes.size + graded + 1) called
  }

  claim before draw_span(_, number, span, _) {
    Timeline.new(played.notes, played.duration(), played.start).spans
        .get(number - played.earlier_notes.size - 1)
      == span
  }

  frame.put(1, 1, summary(played), plain)
  draw_chart(edit frame, played, old_fiddler)
  match piece {
    :whole_tune => draw_tune_list(edit frame, played)
    :phrase(_) => draw_practice_list(edit frame, played, old_fiddler)
  }
}

// A whole tune's entries run down two columns of eight. A practice's are on every other row.
spec fn is_cell_for_entry(piece: Piece, index: Int, column: Int, row: Int) -> Bool {
  match piece {
    :whole_tune => column == 1 + 39 * (index / 8) and row == 15 + index % 8
    :phrase(_) => column == 1 and row == 15 + 2 * index
  }
}

// The keys for practicing go above the list, as the bottom row has no room for them.
pub fn draw_practice_offer(edit frame: Frame, keys: Str, suggested_phrase: Int?) {
  put_keys(edit frame, offer_row, keys)
  if suggested_phrase is some(number) {
    frame.append("Try phrase {number}, which earned the fewest points.", plain)
  }
}

fn summary(played: Performance) -> Text {
  short = played.verdicts.count(verdict => verdict.fault == :ran_short)
  hair = if short == 0 {
    "No note ran short"
  } else {
    "{short.with_noun("note", "notes")} ran short"
  }

  falls = if played.falls() == 0 { "nobody fell" } else { "there were {played.falls()} falls" }
  "{reception(score_of(played))} {hair}, and {falls}."
}

table reception(score: Int) -> Str {
  100     => "The whole valley weeps."
  85..=99 => "Hats fly into the air."
  60..=84 => "Feet are tapping."
  30..=59 => "A polite cough."
  else    => "The cows have left."
}

fn draw_chart(edit frame: Frame, played: Performance, old_fiddler: Performance) {
  axis = Timeline.new(played.notes, played.duration(), played.start)
  frame.put(1, chart_top, "{bow_length / 1000} m ┐", faint)
  for row in 1..chart_rows - 1 { frame.put(chart_left - 1, chart_top + row, "│", faint) }
  frame.put(2, chart_top + chart_rows - 1, "0 m ┘", faint)

  draw_journey(edit frame, axis, old_fiddler.samples[played.start..], _ => faint)
  draw_journey(edit frame, axis, played.samples[played.start..], sample => Style {
    ..tone_style(sample.tone),
    bold: true,
    dim: false,
  })

  draw_mishaps(edit frame, axis, played.samples[played.start..])
  draw_legend(edit frame, chart_top + chart_rows + 2)
  for index, verdict in played.verdicts {
    draw_span(edit frame, note_number(played, index), axis.spans[index], verdict)
  }
}

// A practice's notes keep the numbers that they have in the whole tune.
fn note_number(played: Performance, index: Int) -> Int { played.earlier_notes.size + index + 1 }

// The dots down from the top of the chart.
fn depth_of(sample: Sample) -> Int {
  (bow_length - sample.position) * (4 * chart_rows - 1) / bow_length
}

// Draws the bow's position against time.
fn draw_journey(
  edit frame: Frame,
  axis: Timeline,
  samples: [Sample],
  style_of: fn(Sample) -> Style,
) {
  var cells = Map<(Int, Int), u32>()
  for tick, sample in samples {
    (x, y) = (axis.half_column_of(tick), depth_of(sample))
    edit dots = cells.get_or_insert((x / 2, y / 4), blank_braille)
    dots |= dot_bits[y % 4][x % 2]
    glyph = Char.of(dots) else panic("every braille pattern is a character")
    frame.put(chart_left + x / 2, chart_top + y / 4, "{glyph}", style_of(sample))
  }
}

// The bow runs short only at an end, so those marks go just outside the chart, where nothing else
// can cover them.
fn draw_mishaps(edit frame: Frame, axis: Timeline, samples: [Sample]) {
  require samples.size <= axis.ticks
  proved require every sample in samples { 0 <= sample.position <= bow_length }

  // Every tick that ran short is marked, and every mark is for such a tick.
  claim every tick, sample in samples {
    if sample.is_short {
      any Frame.put(_, column, row, mark, _) returned _ {
        mark == "×" and is_cell_for_short(axis, samples, tick, column, row)
      }
    }
  }

  claim before Frame.put(_, column, row, mark, _) {
    if mark == "×" {
      any tick in 0..samples.size {
        samples[tick].is_short and is_cell_for_short(axis, samples, tick, column, row)
      }
    }
  }

  // Likewise, every tick at which someone fell is marked, and every @ is for such a tick.
  claim every tick, sample in samples {
    if sample.falls > 0 {
      any Frame.put(_, column, row, mark, _) returned _ {
        mark == "@" and is_cell_for_fall(axis, samples, tick, column, row)
      }
    }
  }

  claim before Frame.put(_, column, row, mark, _) {
    if mark == "@" {
      any tick in 0..samples.size {
        samples[tick].falls > 0 and is_cell_for_fall(axis, samples, tick, column, row)
      }
    }
  }

  for tick, sample in samples {
    column = chart_left + axis.column_of(tick)
    if sample.falls > 0 {
      frame.put(column, chart_top + depth_of(sample) / 4, "@", alarm)
    }

    if sample.is_short {
      row = if sample.position == 0 { chart_top + chart_rows } else { chart_top - 1 }
      frame.put(column, row, "×", alarm)
    }
  }
}

// A × goes in that tick's column, just outside the chart at the end where the bow was. The chart
// starts in column 7, and has the rows from 3 to 10.
spec fn is_cell_for_short(
  axis: Timeline,
  samples: [Sample],
  tick: Int,
  column: Int,
  row: Int,
) -> Bool {
  0 <= tick < samples.size <= axis.ticks
    and column == 7 + axis.column_of(tick)
    and row == if samples[tick].position == 0 { 11 } else { 2 }
}

// An @ goes in that tick's column, at the height where the bow was. The chart starts in row 3,
// and has four dots to a row, with 31 steps from its top dot at 30 m to its bottom one at 0 m.
spec fn is_cell_for_fall(
  axis: Timeline,
  samples: [Sample],
  tick: Int,
  column: Int,
  row: Int,
) -> Bool {
  0 <= tick < samples.size <= axis.ticks
    and column == 7 + axis.column_of(tick)
    and 4 * (row - 3) * 30_000 <= 31 * (30_000 - samples[tick].position) < 4 * (row - 2) * 30_000
}

fn draw_legend(edit frame: Frame, row: Int) {
  frame.put(chart_left, row, "×", alarm)
  frame.append(" ran short   ", faint)
  frame.append("@", alarm)
  frame.append(" pileup   ", faint)
  frame.append("⠤⠤", strong)
  frame.append(" your bowing   ⠤⠤ the old fiddler's", faint)
}

// Shows when the note was, under the chart.
fn draw_span(edit frame: Frame, number: Int, span: Span, verdict: Verdict) {
  label = "{number}".pad_end(span.right - span.left, '-')
  frame.put(chart_left + span.left, chart_top + chart_rows + 1, label, grade_style(verdict.grade))
}

fn draw_tune_list(edit frame: Frame, played: Performance) {
  for index, verdict in played.verdicts {
    (column, row) = (list_left + entry_columns * (index / list_rows), list_top + index % list_rows)
    number = note_number(played, index)
    draw_entry(edit frame, column, row, number, played.notes[index], verdict, played.samples)
  }
}

// Beside each entry is where the note's hair went, with the old fiddler's figures on the next row.
fn draw_practice_list(edit frame: Frame, played: Performance, old_fiddler: Performance) {
  for index, verdict in played.verdicts {
    (wanted, row) = (played.notes[index], list_top + rows_per_budget * index)
    number = note_number(played, index)
    draw_entry(edit frame, list_left, row, number, wanted, verdict, played.samples)
    draw_budget(edit frame, row, wanted, played, old_fiddler)
  }
}

fn draw_entry(
  edit frame: Frame,
  column: Int,
  row: Int,
  number: Int,
  wanted: Note,
  verdict: Verdict,
  samples: [Sample],
) {
  claim (Frame.append(text: "ran short") called) == (verdict.fault == :ran_short)
  claim (Frame.append(text: "broken by a turn") called) == (verdict.fault == :turned)
  claim (Frame.append(text: "too soft") called) == (verdict.fault == :too_soft)
  claim (Frame.append(text: "too loud") called) == (verdict.fault == :too_loud)

  frame.put(column, row, "{number} ".pad_start(3), faint)
  frame.append(wanted.dynamic.name.pad_end(3), Style { color: dynamic_color(wanted.dynamic) })
  frame.append(verdict.grade.name.pad_end(6), grade_style(verdict.grade))

  fault = verdict.fault else return
  frame.append(fault.description, if fault is :ran_short { alarm } else { plain })
  short_ticks = samples[wanted.start..wanted.end].count(sample => sample.is_short)
  if short_ticks > 0 { frame.append(" for {seconds(short_ticks)}", plain) }
}

fn draw_budget(
  edit frame: Frame,
  row: Int,
  wanted: Note,
  played: Performance,
  old_fiddler: Performance,
) {
  frame.put(needs_column, row, "needs {hair_label(wanted)} m", plain)
  draw_spending(edit frame, row, played.samples[wanted.start..wanted.end], plain)
  frame.put(needs_column, row + 1, "old fiddler", faint)
  draw_spending(edit frame, row + 1, old_fiddler.samples[wanted.start..wanted.end], faint)
}

fn draw_spending(edit frame: Frame, row: Int, samples: [Sample], style: Style) {
  had = "had {meters_had(samples)} m".pad_end(11)
  frame.put(had_column, row, "{had}used {meters_used(samples)} m", style)
}

// The hair gauge's number as a note began, given the samples of its ticks.
fn meters_had(samples: [Sample]) -> Int {
  require not samples.is_empty()
  claim if samples[0].hair_before >= 0 {
    1000 * result <= samples[0].hair_before < 1000 * (result + 1)
  }

  samples[0].hair_before / 1000
}

fn meters_used(samples: [Sample]) -> Int {
  // It's both ways added up, to the nearest meter, with halves going up.
  claim -500 <= samples.sum(sample => max(sample.travel, -sample.travel)) - 1000 * result < 500

  meters(samples.sum(sample => sample.travel.abs()))
}
