// A tune, which can't exist without a bowing that the crew has been seen to perform.
import random { Rng }
import ./composer
import ./level { Level }
import ./performance { Cue, Melody, rehearse }

pub const seed_count = 1_000_000

// With a level, this names a tune.
pub type Seed = Int where 0 <= it < seed_count

pub type Tune {
  pub readonly level: Level,
  pub readonly seed: Seed,
  pub readonly title: Text,
  pub readonly notes: Melody,
  pub readonly bowing: List<Cue>,
}
  claim is_flawless(@notes, @bowing)

// Plays the bowing from the start with a fresh crew, just as a player's calls are played.
fn is_flawless(notes: Melody, bowing: [Cue]) -> Bool {
  played = rehearse(notes, bowing)
  played.verdicts.all(verdict => verdict.grade is :sweet)
    and played.samples.all(sample => not sample.is_short and sample.falls == 0)
}

pub fn Tune.compose(level: Level, seed: Seed) -> Tune {
  var rng = random.stream(seed, Int(level))
  title = make_title(edit rng)
  loop {
    draft = composer.draft_tune(level, edit rng) else continue
    if is_flawless(draft.notes, draft.bowing) {
      return Tune { level, seed, title, notes: draft.notes, bowing: draft.bowing }
    }
  }
}

const people = ["Miller", "Widow", "Cooper", "Goose Girl", "Sexton", "Thatcher", "Beekeeper"]
const moods = ["Long", "Muddy", "Stubborn", "Breathless", "Last", "Lopsided"]
const forms = ["Lament", "Air", "Trudge", "Waltz", "Farewell", "Lullaby"]

fn make_title(edit rng: Rng) -> Text {
  person = people[rng.below(people.size)]
  mood = moods[rng.below(moods.size)]
  "The {person}'s {mood} {forms[rng.below(forms.size)]}"
}
