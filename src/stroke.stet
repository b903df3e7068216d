// The ways that a settled crew can hold a clean note, and what each costs in hair.
import ./note { Note }
import ./order { Call, Order, Pace, speed_per_pace, ticks_per_second }
import ./tone { Dynamic, Tone, max_pressure, resting_pressure, tone_of }

// In the order that the levels bring them in.
pub table Stroke | pace: Pace | is_pressing: Bool | dynamic: Dynamic {
  light_stroll   | 1          | false             | :p
  light_walk     | 2          | false             | :mp
  light_jog      | 3          | false             | :mf
  pressed_walk   | 2          | true              | :mf
  pressed_jog    | 3          | true              | :f
  pressed_run    | 4          | true              | :ff
}

claim every stroke: Stroke {
  settled_tone(stroke.pace, stroke.is_pressing) == :clean(stroke.dynamic)
}

// The tone once everyone has caught up with an order.
pub fn settled_tone(pace: Pace, is_pressing: Bool) -> Tone {
  tone_of(pace * speed_per_pace, if is_pressing { max_pressure } else { resting_pressure })
}

// Returns the next call on the way from an order to this stroke, or none if it's there already.
// The weight changes only at a walk or a jog, where neither weight scrapes or whistles.
pub fn Stroke.next_call(self, from: Order) -> Call? {
  if from.is_pressing != @is_pressing and from.pace is 2 | 3 { return :press }
  if from.pace < @pace { return :faster }
  if from.pace > @pace { :slower } else { none }
}

// In millimeters.
pub fn Stroke.hair_per_second(self) -> Int { @pace * speed_per_pace * ticks_per_second }

// The millimeters of hair that a note takes, by each stroke that plays it, least first.
pub fn hair_needed(wanted: Note) -> List<Int> {
  strokes = Stroke.all.filter(stroke => stroke.dynamic == wanted.dynamic)
  strokes.map(stroke => stroke.pace * speed_per_pace * wanted.ticks()).sorted()
}

test "every stroke leads to every other through clean tones" {
  (from, to) = (each(Stroke.all), each(Stroke.all))
  var current = Order { pace: from.pace, is_pressing: from.is_pressing }
  while to.next_call(current) is some(call) {
    current = current.after(call)
    expect settled_tone(current.pace, current.is_pressing) is :clean(_)
  }

  expect current == Order { pace: to.pace, is_pressing: to.is_pressing }
}

test "a mezzo forte has a thrifty stroke and a costly one" {
  expect hair_needed(Note { start: 0, end: 80, dynamic: :mf }) == [8000, 12_000]
  expect hair_needed(Note { start: 0, end: 80, dynamic: :ff }) == [16_000]
}
