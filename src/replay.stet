// What a list of calls comes to, when a fresh fiddle is played by it. The same calls always play
// out the same way, so an earlier fiddle can be had by playing them again.
import ./fiddle { Fiddle, Sample }
import ./order { Cue }

// The fiddle once that many ticks have been played, and before any call at that very moment.
pub fn fiddle_at(moment: Size, cues: [Cue]) -> Fiddle {
  claim result == replayed(cues, moment)

  var again = Fiddle.new()
  for tick in 0..moment {
    invariant again == replayed(cues, tick)

    for done, cue in cues {
      invariant again == after_cues(replayed(cues, tick), cues[..done], tick)

      if cue.tick == tick { again.call(cue.call) }
    }

    _ = again.step()
  }

  again
}

// The fiddle once the bowing's calls for that tick have been made, in order.
pub spec fn after_cues(start: Fiddle, bowing: [Cue], tick: Int) -> Fiddle {
  claim if every cue in bowing { cue.tick != tick } { result == start }

  latest = bowing.last() else return start
  before = after_cues(start, bowing[..bowing.size - 1], tick)
  if latest.tick == tick { before.after_call(latest.call) } else { before }
}

// A fresh fiddle once it has been played by a bowing for that many ticks.
pub spec fn replayed(bowing: [Cue], ticks: Int) -> Fiddle {
  if ticks <= 0 { return Fiddle.new() }
  after_cues(replayed(bowing, ticks - 1), bowing, ticks - 1).after_step().0
}

// Each sample is what the bowing really plays at that tick.
pub spec fn is_played_by(samples: [Sample], bowing: [Cue]) -> Bool {
  every tick, sample in samples {
    sample == after_cues(replayed(bowing, tick), bowing, tick).after_step().1
  }
}

pub spec fn cues_before(cues: [Cue], moment: Int) -> [Cue] { cues.filter(cue => cue.tick < moment) }

// A call changes nothing that came before it.
pub proof fn later_cue_changes_nothing(cues: [Cue], later: Cue, ticks: Int) {
  require ticks <= later.tick
  claim replayed(cues + [later], ticks) == replayed(cues, ticks)
  claim every tick in 0..ticks {
    after_cues(replayed(cues + [later], tick), cues + [later], tick)
      == after_cues(replayed(cues, tick), cues, tick)
  }

  if ticks > 0 { later_cue_changes_nothing(cues, later, ticks - 1) }
}

// Forgetting the calls from some moment on changes nothing that came before it.
pub proof fn forgetting_changes_nothing(cues: [Cue], moment: Int, ticks: Int) {
  require ticks <= moment
  claim replayed(cues_before(cues, moment), ticks) == replayed(cues, ticks)
  claim every tick in 0..ticks {
    after_cues(replayed(cues_before(cues, moment), tick), cues_before(cues, moment), tick)
      == after_cues(replayed(cues, tick), cues, tick)
  }

  if ticks > 0 {
    forgetting_changes_nothing(cues, moment, ticks - 1)
    earlier_cues_are_kept(replayed(cues, ticks - 1), cues, moment, ticks - 1)
  }
}

proof fn earlier_cues_are_kept(start: Fiddle, cues: [Cue], moment: Int, tick: Int) {
  require tick < moment
  claim after_cues(start, cues_before(cues, moment), tick) == after_cues(start, cues, tick)

  if cues.size > 0 {
    earlier_cues_are_kept(start, cues[..cues.size - 1], moment, tick)
  }
}
