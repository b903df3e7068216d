import ./scoring { score_of, weakest_phrase }

test "the last seed is followed by the first" {
  var state = Game.new(999_999)
  state.start_next_tune()
  expect state.tune.seed == 0
}

// Makes the tune's own calls until that tick, and then stops the crew and waits for the review.
fn played_until(level: Level, giving_up: Int) -> Game {
  var state = Game.new(1)
  state.change_level(Int(level))
  state.start()
  bowing = copy state.tune.bowing
  while state.stage is :playing {
    now = state.performance.now()
    for cue in bowing {
      if cue.tick == now and now < giving_up { state.call(cue.call) }
    }

    if now >= giving_up { state.call(:slower) }
    state.tick()
  }

  state
}

test "one point decides whether the next tune is harder" {
  sixth = Tune.compose(:market, 1).notes[5]
  (percent_held, score, level) = each((40, 59, Level.market), (65, 62, Level.wedding))
  var state = played_until(:market, sixth.start + sixth.ticks() * percent_held / 100)
  expect score_of(state.performance) == score

  state.start_next_tune()
  expect state.tune.level == level and state.tune.seed == 2
}

test "a full score climbs one level, and the last level is followed by itself" {
  (level, next) = each(
    (Level.barn, Level.market),
    (Level.market, Level.wedding),
    (Level.wedding, Level.harvest),
    (Level.harvest, Level.royal),
    (Level.royal, Level.royal),
  )
  state = played_until(level, 1_000_000)
  expect score_of(state.performance) == 100 and state.next_level() == next
}

test "the weakest phrase is the first that the player gave up on" {
  number = each(1..=5)
  state = played_until(:royal, Tune.compose(:royal, 1).notes[3 * number - 3].start)
  expect weakest_phrase(state.performance) == number
}
