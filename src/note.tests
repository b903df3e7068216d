const right: Tone = :clean(:mf)

// Judges a mezzo forte note, given each stretch's tone and its length in ticks.
fn verdict_on(stretches: [(Tone, Size)]) -> Verdict {
  judge(:mf, stretches.flat_map(((tone, ticks)) => List.filled(ticks, Sample { tone })))
}

test "the grade is by the share of the note that was held" {
  (held, grade) = each(
    (100, Grade.sweet),
    (85, Grade.sweet),
    (84, Grade.fair),
    (60, Grade.fair),
    (59, Grade.rough),
    (30, Grade.rough),
    (29, Grade.lost),
    (0, Grade.lost),
  )
  expect verdict_on([(:silent, 100 - held), (right, held)]).grade == grade
}

test "a dynamic that's one step out earns half, and two steps nothing" {
  expect verdict_on([(:clean(:f), 40)]) == Verdict { grade: :rough, fault: :too_loud }
  expect verdict_on([(:clean(:p), 40)]) == Verdict { grade: :lost, fault: :too_soft }
  expect verdict_on([(:clean(:mp), 20), (right, 20)]) == Verdict { grade: :fair, fault: :too_soft }
}

test "a note that's broken in the middle counts only its better half" {
  expect verdict_on([(right, 50), (:silent, 1), (right, 49)])
    == Verdict { grade: :rough, fault: :silent }
}

test "the fault that lasted longest is the one that's named" {
  expect verdict_on([(:whistle, 5), (:scrape, 9), (right, 26)]).fault == :scraped
  expect verdict_on([(:whistle, 9), (:scrape, 5), (right, 26)]).fault == :whistled
}

test "running short for even one tick is named, and spoils a sweet note" {
  samples = List.filled(99, Sample { tone: right }) + [Sample { is_short: true }]
  expect judge(:mf, samples) == Verdict { grade: :fair, fault: :ran_short }
}

test "a note has a fault unless it's sweet" (wanted: Dynamic, first: Sample, rest: List<Sample>) {
  verdict = judge(wanted, [first] + rest)
  expect (verdict.fault is none) == (verdict.grade is :sweet)
}
