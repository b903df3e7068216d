// The chart of orders, the gauges for the tone and the hair, and the coming long note.
import ./player { Player }

test "the chart shows the order at once, and the gauges show what the bow really does" {
  var player = Player.in_whole_tune()
  player.press("ff ")
  for text in ["[mf]", "tone silent", "30 m →"] { expect player.screen().contains(text) }

  player.press("", ticks: 50)
  for text in ["tone mf", "25 m →", "lasts 12.9 s"] { expect player.screen().contains(text) }
}

test "the chart lights just the orders that play the coming note" {
  var player = Player.in_whole_tune()
  expect player.state.tune.notes[0].dynamic == :mp

  lit = player.frame().runs()[19..22].flat_map(runs => runs.filter(run => run.style.reverse))
  expect lit.map(run => Text(run.text.trim())) == ["mp"]
}

test "the tone gauge names what each order comes to" {
  (keys, name) = each(
    ("", "silent"),
    ("f", "p"),
    ("ff", "mp"),
    ("fff", "mf"),
    ("ffff", "whistle"),
    ("f ", "scrape"),
    ("ff ", "mf"),
    ("fff ", "f"),
    ("ffff ", "ff"),
  )
  var player = Player.in_whole_tune()
  player.press(keys, ticks: 40)
  expect player.screen().lines()[19].cut_text("tone ").1 == name
  expect player.screen().contains("[{name}]")
}

test "the tone gauge compares the tone with the note that's sounding" {
  var player = Player.in_whole_tune()
  first = player.state.tune.notes[0]
  expect first.dynamic == :mp

  (keys, remark) = each(("f", "p  too soft"), ("ff", "mp  just right"), ("fff", "mf  too loud"))
  player.press(keys, ticks: first.start + 1)
  expect player.screen().contains(remark)
}

test "the hair gauge counts toward the end that was called" {
  var player = Player.in_whole_tune()
  player.press("f", ticks: 107)
  expect player.screen().contains(" 24 m →")
  player.press("r")
  expect player.screen().contains(" 5 m ←")
}

test "the hair gauge rounds down, in both directions" {
  (ticks, position, ahead, behind) = each(
    (0, 0, " 30 m →", " 0 m ←"),
    (45, 2239, " 27 m →", " 2 m ←"),
    (18, 889, " 29 m →", " 0 m ←"),
  )
  var player = Player.in_whole_tune()
  player.press("f", ticks)
  player.press("s", ticks: 20)
  expect player.state.performance.fiddle.bow.position == position
  expect player.screen().contains(ahead)
  player.press("r")
  expect player.screen().contains(behind)
}

test "the hair gauge turns red when less than 2 seconds of hair are left" {
  (ticks, gauge, warning) = each(
    (267, "███░░░░░░░░░░░░ 4 m →", List<Text>()),
    (268, "██░░░░░░░░░░░░░ 3 m →", ["██", "lasts 2.0 s like this"]),
  )
  var player = Player.at_title(seed: 0)
  player.press("\rff", ticks)
  lines = player.screen().lines()
  expect lines[20].ends_with("hair {gauge}") and lines[21].ends_with(" lasts 2.0 s like this")

  red = player.frame().runs()[20..22].flat_map(runs => runs.filter(run => run.style.color == :red))
  expect red.map(run => run.text) == warning
}

test "the next long note is shown until it begins, to a player or a watcher" {
  var player = Player.at_title(seed: 0)
  player.press(each("\r", "w"))
  for (tick, text) in [
    (0, "long note: mp 18m"),
    (280, "long note: mp 18m"),
    (284, "long note: mp 18m"),
    (285, "long note: mf 8/12m"),
    (300, "long note: mf 8/12m"),
    (700, "long note: mf 8/12m"),
    (720, ""),
  ] {
    player.press("", ticks: tick - player.state.performance.now())
    expect player.long_note() == text
  }
}
