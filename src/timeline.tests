import ./level { Level }
import ./note { Note }
import ./performance { Performance }
import ./tune { Seed, Tune }

test "notes that have room are where an even axis would put them" {
  notes: Melody = [
    Note { start: 100, end: 200, dynamic: :p },
    Note { start: 300, end: 700, dynamic: :f },
  ]
  axis = Timeline.new(notes, 720)
  for tick in 0..720 { expect axis.half_column_of(tick) == tick / 5 }
}

test "an axis that starts partway through a tune spreads just its own time" {
  axis = Timeline.new([Note { start: 1100, end: 1200, dynamic: :p }], to: 1720, from: 1000)
  expect axis.ticks == 720 and axis.spans == [Span { start: 100, end: 200, left: 10, right: 20 }]
}

test "notes that are crowded at either end of a tune are spread out" {
  (start, lefts) = each((1, [1, 4, 7]), (7190, [63, 66, 69]))
  notes = List.filled_by(3, i => Note { start: start + 2 * i, end: start + 2 * i + 1, dynamic: :p })
  expect Timeline.new(notes, 7200).spans.map(span => span.left) == lefts
}

test "a tune's axis runs forward without a hole, and stays close to an even one" (seed: Seed) {
  played = Performance.new(Tune.compose(each(Level.all), seed).notes)
  axis = Timeline.new(played.notes, played.duration())
  expect axis.half_column_of(0) == 0 and axis.half_column_of(axis.ticks - 1) == 143
  for tick in 1..axis.ticks {
    expect axis.half_column_of(tick) - axis.half_column_of(tick - 1) is 0 | 1
    expect (axis.column_of(tick) - tick * 72 / axis.ticks).abs() <= 4
  }
}
