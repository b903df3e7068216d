// The crew hauling the bow across the string, one tick at a time.
import ./bow { Bow, bow_length }
import ./crew { Crew, crew_size }
import ./order { Call }
import ./tone { Speed, Tone, tone_of }

// What happened in one tick.
pub data Sample {
  tone: Tone = :silent,
  // The hair that was left beforehand, toward the end that had been called.
  hair_before: Int = 0,
  // Where the bow was afterward.
  position: Int = 0,
  // How far it really went, to the right.
  travel: Int = 0,
  // The crew pulled for more bow than there was.
  is_short: Bool = false,
  // How many villagers fell over.
  falls: Size = 0,
}

pub type Fiddle { pub readonly crew: Crew, pub readonly bow: Bow }

pub fn Fiddle.new() -> Fiddle {
  claim result.crew.is_steady()

  Fiddle { crew: Crew.new(), bow: Bow.new() }
}

pub fn Fiddle.call(edit self, call: Call) {
  claim @bow == old @bow and @crew.villagers == old @crew.villagers
  claim @crew.order == (old @crew.order).after(call)
  claim if not (old @crew).is_sudden(call) and (call is :reverse or (old @crew).is_steady()) {
    @crew.is_steady()
  }

  @crew.call(call)
}

pub fn Fiddle.step(edit self) -> Sample {
  claim result.position == @bow.position and 0 <= result.position <= bow_length
  claim result.travel == @bow.position - old @bow.position
  claim result.hair_before == (old @bow).hair_left(old @crew.order.direction)

  // The tone comes from how far the bow really went, and from the weight that's really on it.
  claim result.tone == tone_of((@bow.position - old @bow.position).abs(), @crew.pressure())
  claim if @bow.position == old @bow.position { result.tone is :silent }

  // The bow runs short only at an end, and otherwise keeps up with the crew.
  claim if result.is_short { @bow.position == 0 or @bow.position == bow_length }
  claim if not result.is_short { @bow.position == old @bow.position + @crew.pull() }

  // It runs short exactly when the crew pulls for more hair than there is.
  claim result.is_short
    == not (0 <= old @bow.position + (old @crew).after_step().0.pull() <= bow_length)
  claim @bow.position
    == (old @bow.position + (old @crew).after_step().0.pull()).clamp(0, bow_length)

  // The sample counts the crew's falls, and the end of the bow knocks nobody over.
  claim result.falls == (old @crew).after_step().1
  claim if result.falls == 0 {
    every place in 0..crew_size {
      @crew.villagers[place].ticks_down <= old @crew.villagers[place].ticks_down
    }
  }

  // The end of the bow stops everyone, so it's safe to reverse there whatever the order is.
  claim if result.is_short { not @crew.is_sudden(:reverse) }
  claim if result.is_short { @crew.villagers.all(villager => villager.velocity == 0) }

  // Nobody falls in a steady crew, and the end of the bow doesn't unsteady it.
  claim if (old @crew).is_steady() { result.falls == 0 and @crew.is_steady() }

  hair_before = @bow.hair_left(@crew.order.direction)
  falls = @crew.step()
  pull = @crew.pull()
  travel = @bow.haul(pull)
  is_short = travel != pull
  if is_short { @crew.halt() }

  speed: Speed = travel.abs()
  tone = tone_of(speed, @crew.pressure())
  Sample { tone, hair_before, position: @bow.position, travel, is_short, falls }
}

// These two let a claim say exactly what a call and a step do.
pub fn Fiddle.after_call(self, call: Call) -> Fiddle {
  var next = copy self
  next.call(call)
  next
}

pub fn Fiddle.after_step(self) -> (Fiddle, Sample) {
  var next = copy self
  sample = next.step()
  (next, sample)
}
