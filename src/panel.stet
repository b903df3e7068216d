// The chart of what each order sounds like, the gauges for the tone and the hair, and the label of
// the long note that's coming.
import extra/tui { Frame, Style }
import ./bow { bow_length }
import ./note { fault_in }
import ./order { Direction, max_pace, ticks_per_second }
import ./paint {
  alarm, dynamic_color, faint, hair_label, plain, seconds, strong, tone_name, tone_style,
}
import ./performance { Performance }
import ./phrase { next_long_note }
import ./stroke { settled_tone }

const chart_column = 9
const cell_columns = 8
const gauge_column = 52
const bar_columns = 15

// The time that a crew needs to slow down and turn, in ticks.
const warning_ticks = 2 * ticks_per_second

pub fn draw(edit frame: Frame, top: Int, shown: Performance) {
  draw_chart(edit frame, top, shown)
  draw_tone(edit frame, top, shown)
  draw_hair(edit frame, top + 1, shown)
  draw_long_note(edit frame, top + 3, shown)
}

// The standing order is in brackets, and the orders that would play the current note are lit.
fn draw_chart(edit frame: Frame, top: Int, shown: Performance) {
  called = shown.fiddle.crew.order
  wanted = shown.current_note()?.dynamic
  for row, label in ["pace", "light", "pressed"] { frame.put(1, top + row, label, faint) }

  for pace in 0..=max_pace {
    middle = chart_column + pace * cell_columns + cell_columns / 2
    put_around(
      edit frame,
      middle,
      top,
      "{pace} m/s",
      if pace == called.pace { strong } else { faint },
    )
    for row, is_pressing in [false, true] {
      heard = settled_tone(pace, is_pressing)
      is_called = pace == called.pace and is_pressing == called.is_pressing
      is_wanted = heard is :clean(dynamic) and wanted == dynamic
      text = if is_called { "[{tone_name(heard)}]" } else { " {tone_name(heard)} " }
      style = if is_called or heard is :clean(_) { tone_style(heard) } else { faint }
      put_around(edit frame, middle, top + 1 + row, text, Style {
        ..style,
        bold: is_called,
        reverse: is_wanted,
      })
    }
  }
}

fn put_around(edit frame: Frame, middle: Int, row: Int, text: Str, style: Style) {
  frame.put(middle - text.size / 2, row, text, style)
}

fn draw_tone(edit frame: Frame, row: Int, shown: Performance) {
  heard = shown.latest_sample().tone
  frame.put(gauge_column, row, "tone ", faint)
  frame.append(tone_name(heard), Style { ..tone_style(heard), bold: true })

  sounding = shown.current_note() else return
  if sounding.start < shown.now() and heard is :clean(_) {
    match fault_in(heard, sounding.dynamic) {
      some(fault) => frame.append("  {fault.description}", alarm)
      none => frame.append("  just right", plain)
    }
  }
}

fn draw_hair(edit frame: Frame, row: Int, shown: Performance) {
  // The number is the most whole meters that are really left, toward the end that was called.
  claim draw_reading called
  claim before draw_reading(_, number, toward) {
    toward == shown.fiddle.crew.order.direction
      and 1000 * number <= shown.fiddle.bow.hair_left(toward) < 1000 * (number + 1)
  }

  direction = shown.fiddle.crew.order.direction
  hair = shown.fiddle.bow.hair_left(direction)
  speed = shown.fiddle.crew.pull() * direction.sign
  is_low = speed > 0 and hair / speed < warning_ticks

  filled = (hair * bar_columns).ceil_div(bow_length)
  frame.put(gauge_column, row, "hair ", faint)
  frame.append("█".repeat(filled), if is_low { alarm } else { plain })
  frame.append("░".repeat(bar_columns - filled), faint)
  draw_reading(edit frame, hair / 1000, direction)
  if speed > 0 {
    lasts = "lasts {seconds(hair / speed)} like this"
    frame.put(gauge_column + 5, row + 1, lasts, if is_low { alarm } else { faint })
  }
}

fn draw_reading(edit frame: Frame, number: Int, toward: Direction) {
  frame.append(" {number} m {if toward is :left { "←" } else { "→" }}", strong)
}

// It's often still off the screen when the player has to start saving for it.
fn draw_long_note(edit frame: Frame, row: Int, shown: Performance) {
  long = next_long_note(shown.notes, shown.now()) else return
  frame.put(gauge_column, row, "long note: ", faint)
  frame.append("{long.dynamic.name} {hair_label(long)}m", Style {
    color: dynamic_color(long.dynamic),
  })
}
