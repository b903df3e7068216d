// The state of a sitting, and what the player can do to it. It knows nothing about the screen.
import ./order { Call }
import ./performance { Performance }
import ./tune { Seed, Tune }

pub type Game { pub readonly tune: Tune, pub readonly performance: Performance }

pub fn Game.new(seed: Seed) -> Game {
  first = Tune.compose(:barn, seed)
  Game { tune: first, performance: Performance.new(first.notes) }
}

pub fn Game.call(edit self, call: Call) { @performance.call(call) }

pub fn Game.tick(edit self) {
  if not @performance.is_over() { @performance.step() }
}
