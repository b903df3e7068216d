// The notes as they approach from the right, and the ribbon of tone that's drawn over them.
import extra/tui { Frame, Style }
import ./fiddle { Sample }
import ./note { Note, Verdict }
import ./order { Call, Cue, Order, ticks_per_second }
import ./paint { alarm, dynamic_color, faint, grade_style, hair_label, screen_columns, tone_style }
import ./performance { Performance }
import ./tone { Dynamic }

// The lane moves along by a column this often, and at times nothing else on the screen changes. A
// stall can't be noticed until something does (see backlog.stet), so a wider column would let the
// tune run on unseen for longer than the quarter of a second that README.md promises.
const ticks_per_column = 5

claim 4 * ticks_per_column <= ticks_per_second

// The present moment is at the left edge of this column.
const now_column = 20

// There's a row of labels above these.
const band_rows = 7

// A band is measured in half rows. The lowest pitch leaves room below it for the thickest band.
const lowest_middle = 3

table thickness(dynamic: Dynamic) -> Int {
  :p  => 1
  :mp => 2
  :mf => 3
  :f  => 5
  :ff => 7
}

// A louder band is always thicker, so no two dynamics look alike.
claim every softer: Dynamic, louder: Dynamic {
  if Int(softer) < Int(louder) { 0 < thickness(softer) < thickness(louder) }
}

pub fn draw(edit frame: Frame, top: Int, shown: Performance) {
  // Each column of the ribbon is drawn from a sample that was recorded in that column's time.
  claim before draw_ribbon(_, column, _, _, drawn) {
    any tick, sample in shown.samples { sample == drawn and column_of(tick, shown.now()) == column }
  }

  // However briefly the bow ran short or the tone broke, that column doesn't hide it.
  claim before draw_ribbon(_, column, _, _, drawn) {
    every tick, sample in shown.samples {
      if column_of(tick, shown.now()) == column and not drawn.is_short {
        not sample.is_short and (sample.tone is :clean(_) or drawn.tone is not :clean(_))
      }
    }
  }

  // No column is left out, and no band is so low that it loses some of its thickness.
  claim every past in 0..now_column {
    if past >= column_of(0, shown.now()) { draw_ribbon(column: past) called }
  }

  claim before draw_ribbon(_, _, _, middle, _) { middle >= lowest_middle }

  bottom = top + band_rows
  for row in top + 1..=bottom { frame.put(now_column, row, "│", faint) }
  for earlier in shown.earlier_notes { draw_note(edit frame, top, earlier, none, shown.now()) }
  for index, wanted in shown.notes {
    draw_note(edit frame, top, wanted, shown.verdicts.get(index), shown.now())
  }

  melody = shown.earlier_notes + shown.notes
  for column in 0..now_column {
    start = (shown.now() / ticks_per_column + column - now_column) * ticks_per_column
    if start < 0 { continue }

    end = start + ticks_per_column
    middle = lowest_middle + pitch_at(melody, end - 1)
    draw_ribbon(edit frame, column, bottom, middle, sample_to_show(shown.samples[start..end]))
  }
}

// A single tick of trouble can cost a grade, so that comes before how the column ended.
fn sample_to_show(samples: [Sample]) -> Sample {
  samples.last_where(sample => sample.is_short)
    else samples.last_where(sample => sample.tone is not :clean(_))
    else samples[samples.size - 1]
}

// Shows the calls of a bowing, each of which is due as it reaches the line.
pub fn draw_hints(edit frame: Frame, row: Int, bowing: [Cue], now: Int) {
  frame.put(now_column, row, "┴", faint)
  var standing = Order {}
  for cue in bowing {
    standing = standing.after(cue.call)
    column = column_of(cue.tick, now)
    style = if column < now_column {
      faint
    } else {
      Style { bold: true, reverse: column == now_column }
    }

    frame.put(column, row, hint_mark(cue.call, standing), style)
  }
}

fn hint_mark(call: Call, after: Order) -> Text {
  match call {
    :faster => "↑"
    :slower => "↓"
    :press => if after.is_pressing { "●" } else { "○" }
    :reverse => if after.direction is :left { "←" } else { "→" }
  }
}

fn column_of(tick: Int, now: Int) -> Int {
  now_column + tick / ticks_per_column - now / ticks_per_column
}

// What's still to come is solid. What has gone by is a shadow, which shows wherever the ribbon
// doesn't cover it.
fn draw_note(edit frame: Frame, top: Int, wanted: Note, verdict: Verdict?, now: Int) {
  style = Style { color: dynamic_color(wanted.dynamic) }
  (first, end) = (column_of(wanted.start, now), column_of(wanted.end, now))
  for column in max(first, 0)..min(end, screen_columns) {
    for (row, block) in band(top + band_rows, lowest_middle + wanted.pitch, wanted.dynamic) {
      if column < now_column {
        frame.put(column, row, "░", faint)
      } else {
        frame.put(column, row, block, style)
      }
    }
  }

  if verdict is some(given) {
    frame.put(end - given.grade.name.size - 1, top, given.grade.name, grade_style(given.grade))
  } else if now < wanted.end {
    // The label waits at the line while its note is played, and the next note's may cover it.
    frame.put(max(first, now_column) - 1, top, " {wanted.dynamic.name}", Style {
      ..style,
      bold: true,
    })

    if first >= now_column { frame.append(" {hair_label(wanted)}m", style) }
  }
}

fn draw_ribbon(edit frame: Frame, column: Int, bottom: Int, middle: Int, sample: Sample) {
  // A clean tone is drawn as the whole band of its own dynamic, and as nothing else.
  claim if sample.tone is :clean(heard) and not sample.is_short {
    every cell in band(bottom, middle, heard) { Frame.put(row: cell.0, text: cell.1) called }
  }

  // Anything else is drawn too, as its own mark.
  claim if sample.is_short or sample.tone is not :clean(_) { Frame.put called }
  claim before Frame.put(_, at_column, at_row, mark, _) {
    at_column == column and match sample.tone {
      _ if sample.is_short => mark == "×"
      :silent => mark == "·"
      :whistle => mark == "~"
      :scrape => mark == "▚"
      :clean(heard) => any cell in band(bottom, middle, heard) {
        cell.0 == at_row and cell.1 == mark
      }
    }
  }

  row = bottom - middle / 2
  style = tone_style(sample.tone)
  match sample.tone {
    _ if sample.is_short => frame.put(column, row, "×", alarm)
    :silent => frame.put(column, row, "·", style)
    :whistle => frame.put(column, row, "~", style)
    :scrape => for offset in -1..=1 { frame.put(column, row + offset, "▚", style) }
    :clean(dynamic) => for (at, block) in band(bottom, middle, dynamic) {
      frame.put(column, at, block, style)
    }
  }
}

// Returns the rows that one column of a band covers, each with its block character.
fn band(bottom: Int, middle: Int, dynamic: Dynamic) -> List<(Int, Text)> {
  claim if middle >= lowest_middle {
    result.sum(cell => if cell.1 == "█" { 2 } else { 1 }) == thickness(dynamic)
  }

  low = middle - thickness(dynamic) / 2
  high = low + thickness(dynamic) - 1
  var cells = List<(Int, Text)>()
  for height in low / 2..=high / 2 {
    invariant if middle >= lowest_middle {
      cells.sum(cell => if cell.1 == "█" { 2 } else { 1 })
        == (2 * height).clamp(low, high + 1) - low
    }

    block = if 2 * height < low { "▀" } else if 2 * height + 1 > high { "▄" } else { "█" }
    cells.push((bottom - height, block))
  }

  cells
}

// The ribbon slides from each note's pitch to the next one's.
fn pitch_at(notes: [Note], tick: Int) -> Int {
  index = notes.find_where(next => tick < next.end) else return notes[notes.size - 1].pitch
  next = notes[index]
  if index == 0 or tick >= next.start { return next.pitch }

  previous = notes[index - 1]
  rise = Int(next.pitch) - previous.pitch
  previous.pitch + rise * (tick - previous.end) / (next.start - previous.end)
}
