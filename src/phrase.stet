// A tune's notes come in phrases of three, and the last of each is its long note.
import ./note { Note }

pub const notes_per_phrase = 3

// What's being played: all of a tune, or the phrase with that number, as a practice.
pub type Piece = whole_tune | phrase(Int)

// Phrases are numbered from 1 up to this.
pub fn phrase_count(notes: [Note]) -> Int { notes.size / notes_per_phrase }

// The first long note that hasn't begun once that many ticks have been played.
pub fn next_long_note(notes: [Note], now: Int) -> Note? {
  claim (result is none) == every i in 0..notes.size { i % 3 != 2 or notes[i].start <= now }
  claim if result is some(long) {
    any i in 0..notes.size {
      i % 3 == 2
        and notes[i] == long
        and now < long.start
        and every earlier in 0..i { earlier % 3 != 2 or notes[earlier].start <= now }
    }
  }

  for index, next in notes {
    if (index + 1) % notes_per_phrase == 0 and now < next.start { return next }
  }

  none
}
