// The first screen, which explains the game and offers the levels.
import extra/tui { Frame, Style }
import ./level { Level }
import ./paint { faint, plain, put_centered, strong }
import ./performance { Performance }
import ./scene
import ./tune { Tune }

const lessons = [
  ("Call the pace", " so that the ribbon fills each note."),
  ("Loud notes eat bow.", " “mf 8/12m” takes 8 m of hair"),
  ("", "pressed, or 12 m light. You have 30 m."),
  ("Press", " for more sound from less hair, but"),
  ("", "not at a stroll, or it scrapes."),
  ("Slow to a stroll", " before you reverse. Children"),
  ("", "turn at once, and elders don't."),
  ("Hints", " pass under the notes. ● and ○ are space."),
]

pub fn draw(edit frame: Frame, offered: Tune) {
  put_centered(edit frame, 1, "F O R T Y   V I L L A G E R S ,   O N E   B O W", strong)
  scene.draw(edit frame, 3, Performance.new(offered.notes))

  for row, (lead, rest) in lessons {
    frame.put(2, 12 + row, lead, strong)
    frame.append(rest, plain)
  }

  for row, choice in Level.all {
    is_chosen = choice == offered.level
    frame.put(58, 12 + row, " {choice.title} ".pad_end(18), Style { reverse: is_chosen })
    if is_chosen { frame.put(56, 12 + row, ">", strong) }
  }

  put_centered(edit frame, 21, "The fiddler has chosen {offered.title}.", faint)
}
