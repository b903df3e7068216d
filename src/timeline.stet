// The time axis of the review's chart. A column can be well over a second, so the axis bends a
// little, to give each note and each gap between notes whole columns of its own.
import ./note { Melody }

pub const chart_columns = 72

// Room for a number of two digits.
const min_note_columns = 2

// A note takes that many columns, and the gap after it one more.
const note_and_gap_columns = min_note_columns + 1

// The ticks from `start` up to `end` are drawn in the columns from `left` up to `right`.
pub data Span { start: Int, end: Int, left: Int, right: Int }

// There's a span for each note.
pub type Timeline { pub readonly spans: List<Span>, pub readonly ticks: Int }
  // Each note is on the chart, with room for its number.
  claim every span in @spans {
    0 <= span.start < span.end < @ticks and 0 <= span.left and span.left + 2 <= span.right < 72
  }

  // Notes never share a column, and a gap in time is a gap on the chart.
  claim every i, span in @spans {
    (if span.start > 0 { span.left > 0 }) and every earlier in @spans[..i] {
      earlier.end <= span.start
        and earlier.right <= span.left
        and if earlier.end < span.start { earlier.right < span.left }
    }
  }

// The axis covers the tune's ticks from `from` up to `to`, and counts its own ticks from 0.
pub fn Timeline.new(notes: Melody, to: Size, from: Size = 0) -> Timeline {
  require notes.size * note_and_gap_columns < chart_columns
  require from <= notes[0].start, notes[notes.size - 1].end < to
  claim result.ticks == to - from and result.spans.size == notes.size
  claim every i, span in result.spans {
    span.start == notes[i].start - from and span.end == notes[i].end - from
  }

  ticks = to - from
  var spans = List<Span>(), previous = Span { start: 0, end: 0, left: 0, right: 0 }
  for index, next in notes {
    (start, end) = (next.start - from, next.end - from)

    // A note is where it would be on an even axis, unless its neighbors need the room.
    min_left = previous.right + min(start - previous.end, 1)
    max_left = chart_columns - (notes.size - index) * note_and_gap_columns
    left = (start * chart_columns / ticks).clamp(min_left, max_left)
    right =
      (end * chart_columns / ticks).clamp(left + min_note_columns, max_left + min_note_columns)

    previous = Span { start, end, left, right }
    spans.push(previous)
  }

  Timeline { spans, ticks }
}

pub fn Timeline.column_of(self, tick: Int) -> Int {
  require 0 <= tick < @ticks
  claim 0 <= result < 72

  // A tick is drawn over a note exactly when it was played during that note.
  claim every span in @spans {
    (span.left <= result < span.right) == (span.start <= tick < span.end)
  }

  @half_column_of(tick) / 2
}

// A braille character is two dots wide, so the bow's journey is drawn in half columns.
pub fn Timeline.half_column_of(self, tick: Int) -> Int {
  require 0 <= tick < @ticks

  span = @span_at(tick)
  2 * span.left + 2 * (span.right - span.left) * (tick - span.start) / (span.end - span.start)
}

// The note that's sounding at that tick, or else the gap that it's in.
fn Timeline.span_at(self, tick: Int) -> Span {
  require 0 <= tick < @ticks
  claim result.start <= tick < result.end and 0 <= result.left < result.right <= chart_columns
  claim every span in @spans {
    if span.start <= tick < span.end {
      result == span
    } else {
      result.right <= span.left or span.right <= result.left
    }
  }

  var gap = Span { start: 0, end: @ticks, left: 0, right: chart_columns }
  for next in @spans {
    if tick < next.start { return Span { ..gap, end: next.start, right: next.left } }
    if tick < next.end { return next }
    gap = Span { ..gap, start: next.end, left: next.right }
  }

  gap
}
