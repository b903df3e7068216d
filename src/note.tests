const right: Tone = :clean(:mf)

// Judges a mezzo forte note, given each stretch's tone and its length in ticks.
fn verdict_on(stretches: [(Tone, Size)]) -> Verdict {
  judge(:mf, stretches.flat_map(((tone, ticks)) => List.filled(ticks, Sample { tone })))
}

test "the grade is by the share of the note that was held" {
  (held, grade) = each(
    (100, Grade.sweet),
    (85, Grade.sweet),
    (84, Grade.fair),
    (60, Grade.fair),
    (59, Grade.rough),
    (30, Grade.rough),
    (29, Grade.lost),
    (0, Grade.lost),
  )
  expect verdict_on([(:silent, 100 - held), (right, held)]).grade == grade
}

test "a dynamic that's one step out earns half, and two steps nothing" {
  expect verdict_on([(:clean(:f), 40)]) == Verdict { grade: :rough, fault: :too_loud }
  expect verdict_on([(:clean(:p), 40)]) == Verdict { grade: :lost, fault: :too_soft }
  expect verdict_on([(:clean(:mp), 20), (right, 20)]) == Verdict { grade: :fair, fault: :too_soft }
}

test "a note that's broken in the middle counts only its better half" {
  expect verdict_on([(right, 50), (:silent, 1), (right, 49)])
    == Verdict { grade: :rough, fault: :silent }
}

test "the fault that lasted longest is the one that's named" {
  expect verdict_on([(:whistle, 5), (:scrape, 9), (right, 26)]).fault == :scraped
  expect verdict_on([(:whistle, 9), (:scrape, 5), (right, 26)]).fault == :whistled
}

test "a note is split unless one stretch lasts 85% of it, at whatever loudness" {
  (held, fault) = each((85, Fault.too_soft), (84, Fault.silent))
  expect verdict_on([(:clean(:p), held), (:silent, 1), (right, 99 - held)]).fault == fault
}

test "a note that starts late and ends early isn't split" {
  expect verdict_on([(:silent, 20), (:clean(:mp), 60), (:scrape, 20)]).fault == :too_soft
}

test "a split note's breaks are added up, and a tie goes to the one that began first" {
  (first, second, fault) = each(
    (Tone.whistle, Tone.scrape, Fault.whistled),
    (Tone.scrape, Tone.silent, Fault.scraped),
    (Tone.silent, Tone.whistle, Fault.silent),
  )
  expect verdict_on([(first, 2), (:clean(:f), 20), (second, 5), (right, 20), (first, 3)]).fault
    == fault
}

test "running short for even one tick is named, and spoils a sweet note" {
  samples = List.filled(99, Sample { tone: right }) + [Sample { is_short: true }]
  expect judge(:mf, samples) == Verdict { grade: :fair, fault: :ran_short }
}

test "a note has a fault unless it's sweet" (wanted: Dynamic, first: Sample, rest: List<Sample>) {
  verdict = judge(wanted, [first] + rest)
  expect (verdict.fault is none) == (verdict.grade is :sweet)
}

// The fault for a note that's neither sweet nor short, worked out from the words of NOTES.md.
fn fault_by_the_rules(wanted: Dynamic, samples: [Sample]) -> Fault? {
  stretches = samples.split_where(sample => sample.tone is not :clean(_)).map(part => part.size)
  was_split = stretches.count(ticks => ticks > 0) >= 2
    and not stretches.any(ticks => 20 * ticks >= 17 * samples.size)
  ways = Set.of(samples.map(sample => sample.travel.sign()))
  if was_split and ways.has(-1) and ways.has(1) { return :turned }

  // A Map keeps the faults in the order that they began.
  var lasted = Map<Fault, Int>()
  for sample in samples {
    lasted.increment(match sample.tone {
      :silent => :silent
      :scrape => :scraped
      :whistle => :whistled
      :clean(played) if was_split or played == wanted => continue
      :clean(played) => if Int(played) < Int(wanted) { :too_soft } else { :too_loud }
    })
  }

  lasted.keys().first_where(fault => lasted.all((_, ticks) => ticks <= lasted[fault]))
}

// Stretches are short, so that faults often tie, but for one that may be most of the note.
type FewTicks = Int where 1 <= it <= 3
type Way = Int where -1 <= it <= 1

test "the fault that's named is the first that applies" (
  wanted: Dynamic,
  stretches: List<(Tone, FewTicks, Way)>,
  held: (Dynamic, u8),
) {
  may_turn = each(false, true)
  var samples = stretches.flat_map(((tone, ticks, way)) => {
    List.filled(ticks, Sample { tone, travel: if may_turn { way } else { way.abs() } })
  })

  at = each(0, samples.size / 2, samples.size)
  for _ in 0..=held.1 {
    samples.insert(at, Sample { tone: :clean(held.0), travel: 1 })
  }

  verdict = judge(wanted, samples)
  expect verdict.fault
    == if verdict.grade is :sweet { none } else { fault_by_the_rules(wanted, samples) }
}
