// Returns how many villagers fell in that time.
fn Crew.wait(edit self, ticks: Int) -> Int {
  var fallen = 0
  for _ in 0..ticks { fallen += @step() }
  fallen
}

fn settled_at(pace: Int, direction: Direction = :right) -> Crew {
  var crew = Crew.new()
  if direction is :left { crew.call(:reverse) }
  for _ in 0..pace { crew.call(:faster) }
  _ = crew.wait(40)
  crew
}

fn falls_on_reversing(pace: Int, direction: Direction) -> Int {
  var crew = settled_at(pace, direction)
  crew.call(:reverse)
  crew.wait(200)
}

test "the crew settles at the pace and the weight that were called" {
  pace = each(0..=4)
  var crew = settled_at(pace)
  expect crew.pull() == 50 * pace and crew.pressure() == 80

  crew.call(:press)
  _ = crew.wait(20)
  expect crew.pull() == 50 * pace and crew.pressure() == 120
}

test "the children are up to speed before the elders have heard" {
  var crew = Crew.new()
  crew.call(:faster)
  _ = crew.wait(5)
  expect crew.villagers[1].velocity == 50 and crew.villagers[9].velocity == 0
  expect 0 < crew.pull() < 50
}

test "a stroll can be reversed safely, and more people fall the faster they were going" {
  direction = each(Direction.all)
  falls = [0, 1, 2, 3, 4].map(pace => falls_on_reversing(pace, direction))
  expect falls[0] == 0 and falls[1] == 0
  expect 0 < falls[2] < falls[3] < falls[4]
}

test "slowing down doesn't help unless the crew has time to do it" {
  (pause, is_safe) = each((0, false), (20, true))
  var crew = settled_at(4)
  for _ in 0..3 { crew.call(:slower) }
  _ = crew.wait(pause)
  crew.call(:reverse)
  expect (crew.wait(200) == 0) == is_safe
}

test "the fallen hold the bow back, and then get up" {
  var crew = settled_at(4)
  crew.call(:reverse)
  _ = crew.wait(50)
  expect crew.pull() > -150 and crew.pressure() < 60

  _ = crew.wait(150)
  expect crew.pull() == -200 and crew.pressure() == 80
}

test "after a reversal from a stroll, the crew can be hurried at once" {
  var crew = settled_at(1, each(Direction.all))
  for call in [Call.reverse, :faster, :faster, :faster] { crew.call(call) }
  expect crew.wait(100) == 0
}

test "after a reversal from a stroll, only another can topple anyone" (steps: List<(Call, Lag)>) {
  var crew = settled_at(each(0, 1), each(Direction.all))
  crew.call(:reverse)
  for (call, pause) in steps {
    if call is not :reverse { crew.call(call) }
    expect crew.wait(pause) == 0
  }
}

test "one villager who's still faster than a stroll makes a reversal sudden" {
  var crew = Crew.new()
  for _ in 0..4 { crew.call(:faster) }
  _ = crew.wait(4)
  expect crew.pull() < 50 and crew.villagers[0].velocity == 75

  for call in [Call.slower, :slower, :slower, :reverse] { crew.call(call) }
  expect crew.wait(100) > 0
}

test "each kind of villager first moves after a lag of their own, of half a second at most" {
  var crew = Crew.new()
  crew.call(:faster)
  for tick in 0..=10 {
    _ = crew.step()
    for place, kind in lineup {
      expect (crew.villagers[place].velocity > 0) == (tick >= kind.lag)
    }
  }

  expect crew.villagers.all(villager => villager.velocity > 0)
}

test "each fall is counted once, and lies still and weightless for 3 to 5 seconds" {
  var crew = settled_at(each(2..=4), each(Direction.all)), ticks_down = [0; crew_size]
  crew.call(:reverse)
  for _ in 0..200 {
    before = crew.villagers
    counted = crew.step()
    var newly_down = 0
    for place, villager in crew.villagers {
      if villager.is_down() {
        expect villager.velocity == 0 and villager.weight == 0
        ticks_down[place] += 1
        if not before[place].is_down() { newly_down += 1 }
      }
    }

    expect counted == newly_down
  }

  expect ticks_down.any(ticks => ticks > 0)
  expect ticks_down.all(ticks => ticks == 0 or 60 <= ticks <= 100)
}

test "only a reversal overtakes a call that's on its way down the line" {
  var crew = settled_at(1)
  crew.call(:faster)
  _ = crew.wait(1)
  crew.call(:slower)
  crew.call(:press)
  _ = crew.wait(10)
  expect lineup[9] == :elder and crew.villagers[9].velocity == 64
}
