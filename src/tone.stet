// What the fiddle sounds like, given how fast the bow moves and how hard it's pressed.

pub const max_speed = 200
pub const max_pressure = 120

// In millimeters per tick, in either direction.
pub type Speed = Int where 0 <= it <= max_speed

// In kilograms on the string.
pub type Pressure = Int where 0 <= it <= max_pressure

// What the bow puts on the string when nobody leans on it.
pub const resting_pressure = 80

// Any slower than this, and the string doesn't speak.
const min_sounding_speed = 20

pub type Dynamic = p | mp | mf | f | ff
pub type Tone = silent | scrape | whistle | clean(Dynamic)

pub fn tone_of(speed: Speed, pressure: Pressure) -> Tone {
  claim if speed == 0 { result is :silent }

  // Full weight scrapes at a stroll, and the bow's own weight never does.
  claim if pressure == max_pressure and 0 < speed <= 50 { result is :scrape }
  claim if pressure <= resting_pressure { result is not :scrape }

  // No amount of weight makes a loud note out of a little bow.
  claim if result is :clean(:f) { speed >= 125 }
  claim if result is :clean(:ff) { speed >= 175 }

  if speed == 0 { return :silent }
  if pressure > resting_pressure + speed / 2 { return :scrape }
  if speed < min_sounding_speed { return :silent }
  if speed > 2 * pressure { return :whistle }
  :clean(dynamic_of(speed * pressure))
}

// Each boundary is halfway between two volumes that a settled crew can hold.
table dynamic_of(volume: Int) -> Dynamic {
  0..=5_999       => :p
  6_000..=9_999   => :mp
  10_000..=14_999 => :mf
  15_000..=20_999 => :f
  else            => :ff
}

pub proof fn more_speed_or_weight_is_never_softer(
  speed: Speed,
  pressure: Pressure,
  more_speed: Speed,
  more_pressure: Pressure,
) {
  require speed <= more_speed, pressure <= more_pressure
  claim if tone_of(speed, pressure) is :clean(before)
      and tone_of(more_speed, more_pressure) is :clean(after) {
    Int(before) <= Int(after)
  }
}
