fn Fiddle.play(edit self, calls: [Call], ticks: Int) -> List<Sample> {
  for call in calls { @call(call) }
  var samples = List<Sample>()
  for _ in 0..ticks { samples.push(@step()) }
  samples
}

test "the tone follows the crew, and not the call" {
  var fiddle = Fiddle.new()
  tones = fiddle.play([:faster, :faster, :faster], 40).map(sample => sample.tone)
  expect tones[0] == :silent and tones[39] == :clean(:mf)
  expect tones.has(:clean(:p)) and tones.has(:clean(:mp))
}

test "a loud note runs out of bow in 8 seconds, and a soft one in 30" {
  var soft = Fiddle.new(), loud = Fiddle.new()
  soft_ticks = soft.play([:faster], 700).find_where(sample => sample.is_short) else panic("no end")
  loud_ticks = loud.play([:faster, :faster, :faster, :faster, :press], 700)
      .find_where(sample => sample.is_short)
    else panic("no end")
  expect soft_ticks / 20 == 30 and loud_ticks / 20 == 8
}

test "at the end the bow is silent and short, until the crew turns around" {
  var fiddle = Fiddle.new()
  stuck = fiddle.play([:faster, :faster, :faster], 300)[220..]
  expect stuck.all(sample => sample == Sample { position: 30_000, is_short: true })

  _ = fiddle.play([:slower, :slower], 20)
  back = fiddle.play([:reverse], 40)
  expect back.all(sample => sample.falls == 0)
  expect back[39].tone == :clean(:p) and not back[39].is_short
}

test "the end of the bow is no way to reverse at a run, since the slow ones are still shoving" {
  var fiddle = Fiddle.new()
  _ = fiddle.play([:faster, :faster, :faster], 300)
  expect fiddle.play([:reverse], 40).any(sample => sample.falls > 0)
}

test "a crew that's resting at the end hasn't run short" {
  var fiddle = Fiddle.new()
  expect fiddle.play([:reverse, :press], 40).all(sample => sample == Sample {})
}

test "no calls take the bow past an end, or get a sound from it at rest" (steps: List<(Call, u8)>) {
  var fiddle = Fiddle.new(), position = 0
  for (call, pause) in steps {
    for sample in fiddle.play([call], pause) {
      expect 0 <= sample.position <= 30_000
      expect sample.position != position or sample.tone == :silent
      position = sample.position
    }
  }
}
