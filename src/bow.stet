// The bow, which is known by the point on its hair that touches the string.
import ./order { Direction }

// In millimeters.
pub const bow_length = 30_000

// `position` is how far the bow has been hauled to the right of its leftmost place.
pub type Bow { pub readonly position: Int }
  claim 0 <= @position <= bow_length

// A tune starts with the whole bow ready to go to the right.
pub fn Bow.new() -> Bow { Bow { position: 0 } }

pub fn Bow.hair_left(self, direction: Direction) -> Int {
  // It's how far the bow can go that way before it's at the end.
  claim @position + direction.sign * result == if direction is :left { 0 } else { 30_000 }

  if direction is :right { bow_length - @position } else { @position }
}

// Hauls the bow that far to the right, or as far as it goes. Returns how far it went.
pub fn Bow.haul(edit self, distance: Int) -> Int {
  claim @position == old @position + result
  claim result.abs() <= distance.abs() and result * distance >= 0

  // It goes the whole way if there's room, and otherwise right up to the end.
  claim if 0 <= old @position + distance <= bow_length { result == distance }
  claim if result < distance { @position == bow_length }
  claim if result > distance { @position == 0 }

  travel = distance.clamp(-@hair_left(:left), @hair_left(:right))
  @position += travel
  travel
}

test "the bow stops at each end" {
  var bow = Bow.new()
  expect bow.haul(-1) == 0
  expect bow.haul(29_900) == 29_900 and bow.hair_left(:right) == 100
  expect bow.haul(200) == 100 and bow.hair_left(:right) == 0
  expect bow.haul(-40_000) == -30_000 and bow.position == 0
}
