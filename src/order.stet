// The player's four calls, and the standing order that they add up to.

// The game moves in ticks, so that a bowing always plays out the same way.
pub const ticks_per_second = 20

pub const max_pace = 4

// In meters per second.
pub type Pace = Int where 0 <= it <= max_pace

// One step of pace, in millimeters per tick.
pub const speed_per_pace = 1000 / ticks_per_second

pub type Call = faster | slower | press | reverse

// A call, and the number of ticks that have been played when it's made.
pub data Cue { tick: Size, call: Call }

pub table Direction | sign: Int {
  left              | -1
  right             | 1
}

pub fn Direction.opposite(self) -> Direction {
  if self is :left { :right } else { :left }
}

pub data Order { pace: Pace = 0, direction: Direction = :right, is_pressing: Bool = false }

pub fn Order.after(self, call: Call) -> Order {
  match call {
    :faster => Order { ..self, pace: min(@pace + 1, max_pace) }
    :slower => Order { ..self, pace: max(@pace - 1, 0) }
    :press => Order { ..self, is_pressing: not @is_pressing }
    :reverse => Order { ..self, direction: @direction.opposite() }
  }
}

// In millimeters per tick, to the right.
pub fn Order.velocity(self) -> Int { @pace * speed_per_pace * @direction.sign }

test "the pace stays between a halt and a run" {
  expect Order {}.after(:slower).pace == 0
  expect Order {}.after(:faster).velocity() == 50
  expect Order { pace: 4 }.after(:faster).after(:reverse).velocity() == -200
}

test "a second press or reverse undoes the first" (order: Order) {
  call: Call = each(:press, :reverse)
  expect order.after(call) != order
  expect order.after(call).after(call) == order
}
