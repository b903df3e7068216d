const paces: List<Speed> = [0, 50, 100, 150, 200]

test "a light bow gets louder with speed, until it whistles" {
  expect paces.map(speed => tone_of(speed, 80))
    == [:silent, :clean(:p), :clean(:mp), :clean(:mf), :whistle]
}

test "a pressed bow scrapes at low speed, and is louder at the others" {
  expect paces.map(speed => tone_of(speed, 120))
    == [:silent, :scrape, :clean(:mf), :clean(:f), :clean(:ff)]
}

test "a creeping bow is silent, unless it's pressed" {
  expect tone_of(19, 80) == :silent
  expect tone_of(20, 80) == :clean(:p)
  expect tone_of(1, 120) == :scrape
}

test "scrapes and whistles begin at exact speeds" {
  expect tone_of(79, 120) == :scrape
  expect tone_of(80, 120) == :clean(:mp)
  expect tone_of(160, 80) == :clean(:mf)
  expect tone_of(161, 80) == :whistle
}

test "each dynamic begins at an exact speed" {
  (first_speed, below, from) =
    each((60, Dynamic.p, Dynamic.mp), (100, Dynamic.mp, Dynamic.mf), (150, Dynamic.mf, Dynamic.f))
  expect tone_of(first_speed - 1, 100) == :clean(below)
    and tone_of(first_speed, 100) == :clean(from)
  expect tone_of(174, 120) == :clean(:f) and tone_of(175, 120) == :clean(:ff)
}
