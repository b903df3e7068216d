import ./bowings { at }
import ./order { Cue }

fn Fiddle.play(edit self, calls: [Call], ticks: Int) -> List<Sample> {
  for call in calls { @call(call) }
  var samples = List<Sample>()
  for _ in 0..ticks { samples.push(@step()) }
  samples
}

test "the tone follows the crew, and not the call" {
  var fiddle = Fiddle.new()
  tones = fiddle.play([:faster, :faster, :faster], 40).map(sample => sample.tone)
  expect tones[0] == :silent and tones[39] == :clean(:mf)
  expect tones.has(:clean(:p)) and tones.has(:clean(:mp))
}

test "a loud note runs out of bow in 8 seconds, and a soft one in 30" {
  var soft = Fiddle.new(), loud = Fiddle.new()
  soft_ticks = soft.play([:faster], 700).find_where(sample => sample.is_short) else panic("no end")
  loud_ticks = loud.play([:faster, :faster, :faster, :faster, :press], 700)
      .find_where(sample => sample.is_short)
    else panic("no end")
  expect soft_ticks / 20 == 30 and loud_ticks / 20 == 8
}

test "at the end the bow is silent and short, until the crew turns around" {
  var fiddle = Fiddle.new()
  stuck = fiddle.play([:faster, :faster, :faster], 300)[220..]
  expect stuck.all(sample => sample == Sample { position: 30_000, is_short: true })

  _ = fiddle.play([:slower, :slower], 20)
  back = fiddle.play([:reverse], 40)
  expect back.all(sample => sample.falls == 0)
  expect back[39].tone == :clean(:p) and not back[39].is_short
}

test "a crew that the end has stopped reverses safely, and sets off at the pace that stands" {
  (opening, ticks, travel) =
    each(([Call.reverse, :faster, :faster], 40, 100), ([Call.faster, :faster, :faster], 240, -150))
  var fiddle = Fiddle.new()
  expect fiddle.play(opening, ticks)[ticks - 1].is_short

  back = fiddle.play([:reverse], 100)
  expect back.sum(sample => sample.falls) == 0
  expect back[99].travel == travel
}

test "a reversal at a jog in the middle of the bow topples 16" {
  var fiddle = Fiddle.new()
  _ = fiddle.play([:faster, :faster, :faster], 100)
  expect fiddle.play([:reverse], 200).sum(sample => sample.falls) == 16
}

test "a crew that's resting at the end hasn't run short" {
  var fiddle = Fiddle.new()
  expect fiddle.play([:reverse, :press], 40).all(sample => sample == Sample {})
}

test "no calls take the bow past an end, or get a sound from it at rest" (steps: List<(Call, u8)>) {
  var fiddle = Fiddle.new(), position = 0
  for (call, pause) in steps {
    for sample in fiddle.play([call], pause) {
      expect 0 <= sample.position <= 30_000
      expect sample.position != position or sample.tone == :silent
      position = sample.position
    }
  }
}

// Returns how many fall, given each call and the tick at which it's made. The last call is a
// reversal, which has to come when nobody is going faster than a stroll.
fn falls_after(cues: [Cue]) -> Int {
  var fiddle = Fiddle.new(), now = 0, falls = 0
  for cue in cues {
    falls += fiddle.play([], cue.tick - now).sum(sample => sample.falls)
    fiddle.call(cue.call)
    now = cue.tick
  }

  expect fiddle.crew.villagers.all(villager => villager.velocity.abs() <= 50)
  falls + fiddle.play([], 200).sum(sample => sample.falls)
}

test "a call to hurry that was taken back topples nobody at the next reversal" {
  expect falls_after([at(0, :faster), at(20, :faster), at(21, :slower), at(23, :reverse)]) == 0
}

test "a call to hurry that nobody has acted on yet topples nobody at the next reversal" {
  expect falls_after([at(0, :faster), at(20, :faster), at(21, :reverse)]) == 0
}

test "a crew that's standing at the end can reverse as soon as it's told to stroll" {
  jog = List.filled(3, at(0, :faster))
  expect falls_after(jog + [at(260, :slower), at(262, :slower), at(264, :reverse)]) == 0
}

// The pauses are short, so that calls are often still on their way down the line.
type Pause = Int where 0 <= it <= 12

test "whatever came before, nobody falls if every reversal waits for a stroll" (
  steps: List<(Call, Pause)>,
) {
  var fiddle = Fiddle.new()
  (opening, ticks) = each((0, 0), (1, 20), (3, 20), (3, 260))
  if each(false, true) { fiddle.call(:reverse) }
  _ = fiddle.play(List.filled(opening, Call.faster), ticks)
  for (call, pause) in steps {
    is_too_soon = fiddle.crew.villagers.any(villager => villager.velocity.abs() > 50)
    for sample in fiddle.play(
      [if call is :reverse and is_too_soon { :slower } else { call }],
      pause,
    ) {
      expect sample.falls == 0
    }
  }

  expect fiddle.play([], 40).all(sample => sample.falls == 0)
}

test "a pileup is heard, though the order is still a pressed run" {
  var fiddle = Fiddle.new()
  _ = fiddle.play([:faster, :faster, :faster, :faster, :press], 100)
  expect fiddle.play([:reverse], 50)[49].tone != :clean(:ff)
  expect fiddle.play([], 90).any(sample => sample.tone == :clean(:ff))
}
