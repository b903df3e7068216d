// The colors and the words that several screens share.
import extra/tui { Color, Frame, Style }
import ./note { Grade, Note }
import ./order { ticks_per_second }
import ./stroke { hair_needed }
import ./tone { Dynamic, Tone }

// Every screen is laid out for this size, and centered on a larger terminal.
pub const screen_columns = 80
pub const screen_rows = 24

pub const plain = Style {}
pub const faint = Style { dim: true }
pub const strong = Style { bold: true }
pub const alarm = Style { color: :red, bold: true }

pub table dynamic_color(dynamic: Dynamic) -> Color {
  :p  => :numbered(69)
  :mp => :numbered(37)
  :mf => :numbered(70)
  :f  => :numbered(178)
  :ff => :numbered(170)
}

pub table grade_style(grade: Grade) -> Style {
  :sweet => Style { color: :green, bold: true }
  :fair  => plain
  :rough => Style { color: :yellow }
  :lost  => Style { color: :red }
}

pub fn tone_style(heard: Tone) -> Style {
  match heard {
    :silent => faint
    :scrape => alarm
    :whistle => plain
    :clean(dynamic) => Style { color: dynamic_color(dynamic) }
  }
}

pub fn tone_name(heard: Tone) -> Text {
  match heard {
    :silent => "silent"
    :scrape => "scrape"
    :whistle => "whistle"
    :clean(dynamic) => dynamic.name
  }
}

// Rounded to the nearest whole meter.
pub fn meters(millimeters: Int) -> Int { (millimeters + 500) / 1000 }

// The meters of hair on a note's label, such as "8/12" if two strokes can play it.
pub fn hair_label(wanted: Note) -> Text {
  hair_needed(wanted).map(millimeters => "{meters(millimeters)}").join("/")
}

// To a tenth of a second, rounded up so that a single tick still shows.
pub fn seconds(ticks: Int) -> Text {
  tenths = (ticks * 10).ceil_div(ticks_per_second)
  "{tenths / 10}.{tenths % 10} s"
}

pub fn put_centered(edit frame: Frame, row: Int, text: Str, style: Style) {
  frame.put((screen_columns - text.char_count()) / 2, row, text, style)
}

// Lists keys along a row. Each entry of `help` is a key and what it does, and there are
// two spaces between entries.
pub fn put_keys(edit frame: Frame, row: Int, help: Str) {
  frame.put(1, row, "", plain)
  for entry in help.split_text("  ") {
    (key, some(action)) = entry.cut(' ') else panic("a key has no action")
    frame.append(key, strong)
    frame.append(" {action}  ", faint)
  }
}
