// The player's calls, and the picture of the crew that follows them.
import ../bowings { down, left, right, up }
import ../order { Order }
import ../paint
import ./player { Player }

test "arrows and letters make the same calls" {
  var player = Player.in_whole_tune()
  player.press(each(up + up + up + down + " " + left, "fffs r"))
  expect player.order() == Order { pace: 2, direction: :left, is_pressing: true }
}

test "an arrow that points the way the crew is going does nothing" {
  var player = Player.in_whole_tune()
  player.press(right + left + left)
  expect player.order().direction == :left
}

test "a call is shouted for a second" {
  var player = Player.in_whole_tune()
  player.press(" ")
  expect player.screen().contains("Press!")
  player.press(" ", ticks: 20)
  expect player.screen().contains("Ease off!")
  player.press("", ticks: 1)
  expect not player.screen().contains("Ease off!")
}

test "all forty carry the bow from one end to the other" {
  var player = Player.in_whole_tune()
  heads = "o".repeat(40)
  expect player.screen().lines()[15].starts_with(heads)

  player.press("ffff", ticks: 170)
  expect player.screen().lines()[15].char_list()[39..79] == heads.char_list()
  expect player.screen().contains("Out of hair!")
}

test "a sudden reversal leaves a heap" {
  var player = Player.in_whole_tune()
  player.press("ffff", ticks: 60)
  player.press("r", ticks: 30)
  expect player.screen().contains("Pileup! 21 down") and player.screen().count("@") == 21
}

test "the picture shows who's pressing and who's straggling, and not what was called" {
  var player = Player.in_whole_tune()
  player.press("f", ticks: 40)
  player.press(" r", ticks: 7)

  // Only the seven children and the nine herders have had time to lean and to turn.
  expect player.screen().lines()[15].count("●") == 16
  yellow = player.frame().runs()[15].filter(run => run.style.color == :yellow)
  expect yellow.sum(run => run.text.char_count()) == 24
}

test "the string takes the color of the tone" {
  (keys, color) = each(("ff", paint.dynamic_color(:mp)), ("f ", paint.alarm.color))
  var player = Player.in_whole_tune()
  player.press(keys, ticks: 40)
  expect player.frame().runs()[14].first_where(run => run.text == "╬")?.style.color == color
}
