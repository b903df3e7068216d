// How hard a tune is.

// - `phrases` have three notes each, of which the last is long.
// - `strokes` is how many kinds of stroke it uses.
// - `call_ticks` is the least time between two calls of its bowing.
// - `slack_ticks` is the least time from the last villager hearing a call to the start of a note.
// - `long_hair` is the least hair that's saved up for a long note, in millimeters.
// - `spare_hair` is how much of each end the bowing leaves unused, in millimeters.
pub table Level | title: Str | phrases: Int | strokes: Size | call_ticks: Int | slack_ticks: Int
    | long_hair: Int | spare_hair: Int {
  barn    | "Barn practice" | 2 | 3 | 15 | 10 | 18_000 | 3000
  market  | "Market day"    | 3 | 4 | 10 | 10 | 20_000 | 2500
  wedding | "The wedding"   | 4 | 5 | 10 | 5  | 22_000 | 1500
  harvest | "Harvest home"  | 4 | 6 | 5  | 5  | 24_000 | 1000
  royal   | "Royal visit"   | 5 | 6 | 5  | 0  | 26_000 | 500
}
