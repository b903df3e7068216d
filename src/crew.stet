// The forty villagers. Each hears a call after a delay of their own, and changes speed at a rate of
// their own, so the crew never quite acts as one.
import ./order { Call, Direction, Order, speed_per_pace }
import ./tone { Pressure, max_speed }

pub const crew_size = 40

// In millimeters per tick, to the right.
pub type Velocity = Int where -max_speed <= it <= max_speed

// The grams that one villager puts on the string.
const resting_weight = 2000
const pressing_weight = 3000
pub type Weight = Int where 0 <= it <= pressing_weight

// A straggler who's only strolling can always step aside. A faster one trips over anyone who's
// down, and runs into anyone whom they're closing on faster than two strollers would.
const stroll = speed_per_pace
const max_safe_closing_speed = 2 * stroll

pub const max_lag = 10
pub type Lag = Int where 0 <= it <= max_lag
pub type FallTicks = Int where 0 <= it <= 100

// `lag` is the ticks that it takes to hear a call. `agility` and `lean_rate` are the most that
// velocity and weight change in a tick.
pub table Kind | letter: u8 | lag: Lag | agility: Int | lean_rate: Int | fall_ticks: FallTicks {
  child        | 'c'        | 1        | 25           | 250            | 60
  herder       | 'h'        | 3        | 20           | 200            | 70
  baker        | 'b'        | 5        | 16           | 200            | 80
  smith        | 's'        | 7        | 12           | 500            | 90
  elder        | 'e'        | 10       | 14           | 125            | 100
}

// From left to right. It's the same in every tune, so that the player can learn the crew's ways,
// and it's arranged so that a sudden reversal topples about as many people in either direction.
const lineup_letters = "ccbhccchhebbesssessbehbhchhhsbbssbbbbech"

pub const lineup: List<Kind> = lineup_letters.bytes.map(letter => {
  Kind.all.first_where(kind => kind.letter == letter) else panic("no kind has that letter")
})

pub data Villager {
  velocity: Velocity = 0,
  weight: Weight = resting_weight,
  ticks_down: FallTicks = 0,
}

pub fn Villager.is_down(self) -> Bool { @ticks_down > 0 }

pub fn Villager.is_pressing(self) -> Bool { @weight > (resting_weight + pressing_weight) / 2 }

pub fn Villager.is_going_against(self, direction: Direction) -> Bool {
  @velocity * direction.sign < 0
}

fn Villager.follow(edit self, kind: Kind, heard: Order) {
  if @is_down() {
    @ticks_down -= 1
    return
  }

  wanted_weight = if heard.is_pressing { pressing_weight } else { resting_weight }
  @velocity = approach(@velocity, heard.velocity(), kind.agility)
  @weight = approach(@weight, wanted_weight, kind.lean_rate)
}

fn approach(value: Int, target: Int, max_step: Int) -> Int {
  target.clamp(value - max_step, value + max_step)
}

pub type Crew {
  pub readonly villagers: [Villager; crew_size] = [Villager {}; crew_size],
  // The player's latest order, which not everyone may have heard yet.
  pub readonly order: Order = Order {},
  // The order at each of the last few ticks, newest first.
  recent_orders: [Order; max_lag + 1] = [Order {}; max_lag + 1],
}

// Nobody is going the wrong way faster than a stroll, or has yet to hear a call to. A crew starts
// out like this, nobody falls while it lasts, and only a sudden reversal ends it.
pub spec fn Crew.is_steady(self) -> Bool {
  (every villager in @villagers { villager.velocity * @order.direction.sign >= -50 })
    and every unheard in @recent_orders {
      unheard.direction == @order.direction or unheard.pace <= 1
    }
}

// Making this call now would turn a crew that isn't down to a stroll.
pub spec fn Crew.is_sudden(self, call: Call) -> Bool {
  call is :reverse and any villager in @villagers { villager.velocity.abs() > 50 }
}

pub fn Crew.new() -> Crew {
  claim result.is_steady()

  Crew {}
}

pub fn Crew.call(edit self, call: Call) {
  // A call moves nobody until it's heard.
  claim @order == (old @order).after(call) and @villagers == old @villagers

  // A reversal from a stroll is safe even if the one before it wasn't.
  claim if not (old self).is_sudden(call) and (call is :reverse or (old self).is_steady()) {
    @is_steady()
  }

  // Older calls may still be on their way to the slower villagers, who would otherwise speed up
  // the old way just as their neighbors turn.
  if call is :reverse and @is_down_to_a_stroll() {
    for edit unheard in @recent_orders { unheard.pace = min(unheard.pace, 1) }
  }

  @order = @order.after(call)
}

fn Crew.is_down_to_a_stroll(self) -> Bool {
  @villagers.all(villager => villager.velocity.abs() <= stroll)
}

// Moves on by one tick, and returns how many villagers fell over.
pub fn Crew.step(edit self) -> Size {
  claim @order == old @order
  claim if (old self).is_steady() { result == 0 and @is_steady() }

  // Nobody goes down without being counted.
  claim if result == 0 {
    every place in 0..crew_size {
      @villagers[place].ticks_down <= old @villagers[place].ticks_down
    }
  }

  for age in reverse 0..max_lag { @recent_orders[age + 1] = @recent_orders[age] }
  @recent_orders[0] = @order

  for place, kind in lineup { @villagers[place].follow(kind, @recent_orders[kind.lag]) }
  @pile_up()
}

// This lets a claim say exactly what a step does.
pub fn Crew.after_step(self) -> (Crew, Size) {
  var next = copy self
  fallen = next.step()
  (next, fallen)
}

// Collisions are judged before anyone falls, so a pileup spreads along the line a villager a tick.
fn Crew.pile_up(edit self) -> Size {
  // Nobody falls unless someone is going the wrong way faster than a stroll.
  claim if every villager in old @villagers { villager.velocity * @order.direction.sign >= -50 } {
    result == 0 and @villagers == old @villagers
  }

  standing = @villagers
  var fallen: Size = 0
  for place, kind in lineup {
    is_hit = (place > 0 and collide(standing[place - 1], standing[place], @order.direction))
      or (place + 1 < crew_size and collide(standing[place], standing[place + 1], @order.direction))
    if is_hit and not standing[place].is_down() {
      @villagers[place] = Villager { velocity: 0, weight: 0, ticks_down: kind.fall_ticks }
      fallen += 1
    }
  }

  fallen
}

// People who are going the way that was called look where they're going, so only a straggler can
// run into someone.
fn collide(left: Villager, right: Villager, called: Direction) -> Bool {
  (straggler, neighbor) = if called is :left { (left, right) } else { (right, left) }
  straggler.velocity * called.sign < -stroll
    and (neighbor.is_down() or left.velocity - right.velocity > max_safe_closing_speed)
}

// The bow goes at the crew's average speed, so anyone who has fallen holds it back.
pub fn Crew.pull(self) -> Velocity {
  claim (40 * result - @villagers.sum(villager => villager.velocity)).abs() < 40
  claim if @villagers.all(villager => villager.velocity == 0) { result == 0 }

  @villagers.sum(villager => Int(villager.velocity)) / crew_size
}

pub fn Crew.pressure(self) -> Pressure {
  claim 0 <= @villagers.sum(villager => villager.weight) - 1000 * result < 1000

  @villagers.sum(villager => Int(villager.weight)) / 1000
}

// Everyone stops dead, as they do when the bow comes to its end.
pub fn Crew.halt(edit self) {
  for edit villager in @villagers { villager.velocity = 0 }
}
