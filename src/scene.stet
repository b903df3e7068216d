// The picture of the fiddle, the bow and the crew. Each villager is one column wide.
import extra/tui { Color, Frame, Style }
import ./bow { bow_length }
import ./crew { Kind, Villager, crew_size, lineup }
import ./fiddle { Fiddle }
import ./order { ticks_per_second }
import ./paint { alarm, faint, strong, tone_style }
import ./performance { Performance }

// When the bow is as far left as it goes, its right end is on the string.
const string_column = crew_size - 1

const wood = Style { color: :numbered(130) }

const fiddle_picture = """
        o╥o
   ╭─────║─────╮
   ╰─╮ ∫ ║ ∫ ╭─╯
     │   ║   │
  ╭──╯   ║   ╰──╮
  │     ═╩═     │
  │      █      │
  ╰──────▀──────╯
  """

// These count from the top of the picture.
const stick_row = 3
const hair_row = 4
const head_row = 5
const body_row = 6

// In millimeters.
const stride = 400

pub table kind_color(kind: Kind) -> Color {
  :child  => :green
  :herder => :cyan
  :baker  => :usual
  :smith  => :numbered(69)
  :elder  => :magenta
}

pub fn draw(edit frame: Frame, top: Int, shown: Performance) {
  for row, line in fiddle_picture.lines() { frame.put(string_column - 7, top + row, line, wood) }

  left = (shown.fiddle.bow.position * string_column + bow_length / 2) / bow_length
  draw_bow(edit frame, left, top, shown.fiddle)
  for place, villager in shown.fiddle.crew.villagers {
    (head, body, style) = pose(villager, place, shown)
    frame.put(left + place, top + head_row, head, style)
    frame.put(left + place, top + body_row, body, style)
  }

  frame.put(string_column, top + hair_row, "╬", tone_style(shown.latest_sample().tone))
  frame.put(2, top + 1, shout(shown), strong)
  frame.put(string_column + 12, top + 1, trouble(shown), alarm)
}

// The hair that's still to cross the string is bright, and the hair that's spent is faint.
fn draw_bow(edit frame: Frame, left: Int, top: Int, played: Fiddle) {
  frame.put(left, top + stick_row, "┏{"━".repeat(crew_size - 2)}┓", Style { color: :numbered(172) })
  for column in left..left + crew_size {
    if (string_column - column) * played.crew.order.direction.sign > 0 {
      frame.put(column, top + hair_row, "═", strong)
    } else {
      frame.put(column, top + hair_row, "┄", faint)
    }
  }
}

// Returns the villager's head, body and style.
fn pose(villager: Villager, place: Size, shown: Performance) -> (Text, Text, Style) {
  if villager.is_down() {
    return (if (shown.now() / 5 + place) % 2 == 0 { "*" } else { " " }, "@", alarm)
  }

  is_straggling = villager.is_going_against(shown.fiddle.crew.order.direction)
  style = Style { color: if is_straggling { :yellow } else { kind_color(lineup[place]) } }
  head = if villager.is_pressing() { "●" } else { "o" }
  if villager.velocity == 0 { return (head, "|", style) }

  is_mid_stride = (shown.fiddle.bow.position / stride + place) % 3 == 0
  lean = if villager.velocity > 0 { "/" } else { "\\" }
  (head, if is_mid_stride { "Λ" } else { lean }, style)
}

// The latest call hangs in the air for a second.
fn shout(shown: Performance) -> Text {
  cue = shown.cues.last() else return ""
  if shown.now() - cue.tick > ticks_per_second { return "" }
  match cue.call {
    :faster => "“Faster!”"
    :slower => "“Slower!”"
    :press => if shown.fiddle.crew.order.is_pressing { "“Press!”" } else { "“Ease off!”" }
    :reverse => "“Reverse!”"
  }
}

fn trouble(shown: Performance) -> Text {
  down = shown.fiddle.crew.villagers.count(villager => villager.is_down())
  if down > 0 { return "Pileup! {down} down" }
  if shown.latest_sample().is_short { "Out of hair!" } else { "" }
}
