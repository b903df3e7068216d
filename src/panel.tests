import ./note { Note }
import ./order { Call }

test "the hair gauge shows every whole meter that's left, and no more" (steps: List<(Call, u8)>) {
  var played = Performance.new([Note { start: 0, end: 20, dynamic: :p }])
  for (call, pause) in [(Call.faster, u8(0))] + steps {
    played.call(call)
    for _ in 0..pause { played.step() }

    var frame = Frame.new((80, 3))
    draw(edit frame, 0, played)
    [number, "m", arrow] =
      frame.text().lines()[1].words().list().last_items(3) else panic("no gauge")
    shown = 1000 * (number.to_int() else panic("no number"))

    position = played.latest_sample().position
    expect arrow == if played.fiddle.crew.order.direction is :left { "←" } else { "→" }
    expect shown <= (if arrow == "←" { position } else { 30_000 - position }) < shown + 1000
  }
}
