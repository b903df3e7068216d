// What tests share for writing down calls, typing them and playing notes by them.
import ./note { Melody, Note }
import ./order { Call, Cue }

pub fn at(tick: Size, call: Call) -> Cue { Cue { tick, call } }

pub fn at_once(calls: [Call]) -> List<Cue> { calls.map(call => at(0, call)) }

// Playing to the end of these takes 45 m of hair at a jog, and just under 30 m at a walk.
pub const two_long_notes: Melody = [
  Note { start: 20, end: 160, dynamic: :mf },
  Note { start: 160, end: 300, dynamic: :mf },
]

pub const up = "\x1b[A"
pub const down = "\x1b[B"
pub const right = "\x1b[C"
pub const left = "\x1b[D"

// The pace can be called by either.
pub type Keys = arrows | letters

pub table key_for(call: Call, keys: Keys) -> Str {
  :faster  | :arrows  => up
  :faster  | :letters => "f"
  :slower  | :arrows  => down
  :slower  | :letters => "s"
  :press   | _        => " "
  :reverse | _        => "r"
}
