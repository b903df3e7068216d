// A tune, which can't exist without a bowing that the crew has been seen to perform.
import random { Rng }
import ./composer
import ./level { Level }
import ./note { Melody }
import ./order { Cue }
import ./performance { Performance, rehearse }
import ./replay { is_played_by }

pub const seed_count = 1_000_000

// With a level, this names a tune.
pub type Seed = Int where 0 <= it < seed_count

pub type Tune {
  pub readonly level: Level,
  pub readonly seed: Seed,
  pub readonly title: Text,
  pub readonly notes: Melody,
  pub readonly bowing: List<Cue>,
}
  // These don't call is_flawless, or a slip in that check would loosen them too.
  claim every i in 0..@notes.size { rehearse(@notes, @bowing).verdicts[i].grade is :sweet }
  claim every sample in rehearse(@notes, @bowing).samples { sample.falls == 0 }
  claim every sample in rehearse(@notes, @bowing).samples { not sample.is_short }

// A practice in which every call has been the bowing's is as flawless as the whole tune.
pub proof fn every_phrase_is_playable(
  tune: Tune,
  number: Int,
  played: Performance,
  whole: Performance,
) {
  require whole == rehearse(tune.notes, tune.bowing)
  require 3 <= 3 * number <= tune.notes.size
  require played.notes == tune.notes[3 * number - 3..3 * number]
  require played.samples.size <= played.notes[2].end + 20, is_played_by(played.samples, tune.bowing)
  claim every verdict in played.verdicts { verdict.grade is :sweet }
  claim every sample in played.samples { sample.falls == 0 and not sample.is_short }

  prove played.samples == whole.samples[..played.samples.size]
  prove every i in 0..played.verdicts.size {
    played.verdicts[i] == whole.verdicts[3 * number - 3 + i]
  }
}

// Plays the bowing from the start with a fresh crew, just as a player's calls are played.
fn is_flawless(notes: Melody, bowing: [Cue]) -> Bool {
  played = rehearse(notes, bowing)
  played.verdicts.all(verdict => verdict.grade is :sweet)
    and played.samples.all(sample => not sample.is_short and sample.falls == 0)
}

pub fn Tune.compose(level: Level, seed: Seed) -> Tune {
  claim result.level == level and result.seed == seed

  var rng = random.stream(seed, Int(level))
  title = make_title(edit rng)
  loop {
    draft = composer.draft_tune(level, edit rng) else continue
    if is_flawless(draft.notes, draft.bowing) {
      return Tune { level, seed, title, notes: draft.notes, bowing: draft.bowing }
    }
  }
}

const people = ["Miller", "Widow", "Cooper", "Goose Girl", "Sexton", "Thatcher", "Beekeeper"]
const moods = ["Long", "Muddy", "Stubborn", "Breathless", "Last", "Lopsided"]
const forms = ["Lament", "Air", "Trudge", "Waltz", "Farewell", "Lullaby"]

fn make_title(edit rng: Rng) -> Text {
  person = people[rng.below(people.size)]
  mood = moods[rng.below(moods.size)]
  "The {person}'s {mood} {forms[rng.below(forms.size)]}"
}
