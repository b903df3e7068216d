// The first tune that README.md walks a newcomer through.
import ../bowings { at, down, left, right, up }
import ./player { Player }

const readme: Str = embed "../../README.md"

test "README.md's first tune goes as it shows" {
  var player = Player.at_title(seed: 0)
  offer = player.screen().lines()[21].trim()
  expect readme.contains("The menu says \"{offer}\"")

  player.press("\r")
  player.make_calls([at(40, :faster), at(55, :faster)])
  player.wait_until(110)
  expect readme.contains("```\n{player.screen()}\n```")

  hints = player.hints()[2..]
  arrows = ["↓", "←", "→", "↑", "↓", "←", "↑", "↑", "↓", "↓", "→", "↑", "↑"]
  expect readme.contains("which go on {arrows.join(" ")}.") and arrows.size == hints.size
  for index, cue in hints {
    player.wait_until(cue.tick)
    player.press(key_shown_as(arrows[index]))
  }

  player.wait_for_end()
  expect readme.contains("```\n{player.screen().lines()[..2].join("\n")}\n```")
}

table key_shown_as(arrow: Str) -> Str {
  "↑"  => up
  "↓"  => down
  "←"  => left
  else => right
}
