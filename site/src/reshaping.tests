import ./design { line }
import ./ink { at }

test "a moved stroke stops at the top of the paper, and slides along it" {
  stem = line(at(0, -1000), at(0, 1000))
  expect moved(stem, Offset { x: 70, y: -500 }) == line(at(70, -1200), at(70, 800))
  expect moved(stem, Offset { x: 0, y: 2400 }) == line(at(0, -800), at(0, 1200))
}

test "a moved stroke stops at the pen's reach, and one that's beyond it can only come back" {
  expect moved([at(0, 0), at(-19_000, 0)], Offset { x: -5000, y: 0 })
    == [at(-1000, 0), at(-20_000, 0)]
  expect moved([at(25_000, 0)], Offset { x: 10, y: 10 }) == [at(25_000, 10)]
  expect moved([at(25_000, 0)], Offset { x: -10, y: 0 }) == [at(24_990, 0)]
}

fn distance_to(stroke: [Point], point: Point) -> F64 {
  lines(stroke).map(((from, to)) => point.distance_to_line(from, to)).min() else panic("it has ink")
}

// The sharpest turn that a stroke makes as it runs down the paper, in degrees.
fn sharpest_turn(stroke: [Point]) -> F64 {
  headings = lines(stroke)[1..].map(((from, to)) => F64(to.x - from.x).atan2(F64(to.y - from.y)))
  turns = List.filled_by(headings.size - 1, i => (headings[i + 1] - headings[i]).abs())
  (turns.max() else 0.0).to_degrees()
}

test "a bent line follows less and less, with no corner, even if it had just two points" {
  stem = each(line(at(0, -1000), at(0, 1000)), [at(0, -1000), at(0, 1000)])
  curve = bent(stem, at(0, 7), Offset { x: 300, y: 0 })
  expect distance_to(curve, at(300, 7)) < 1.0 and sharpest_turn(curve) < 12.0
  expect distance_to(curve, at(150, 247)) < 1.0 and distance_to(curve, at(150, -233)) < 1.0
  for (from, to) in lines(curve) {
    expect if to.y <= 7 { from.x <= to.x } else { from.y < 7 or to.x <= from.x }
  }
}

test "a bend stops when any part of it reaches the top of the paper" {
  curve = bent(line(at(0, -1100), at(0, 1000)), at(0, -860), Offset { x: 0, y: -900 })
  expect curve[0] == at(0, -1200) and curve.all(point => point.y >= -1200)
}

type Scribble = List<(i8, i8)> where 1 <= it.size <= 6

test "a bend moves only what's near, leaves no gap, and keeps a closed stroke closed" (
  places: Scribble,
  gripped: u8,
  pull: (i8, i8),
) {
  var stroke = Stroke()
  for (x, y) in places + [places[0]] { draw_line(edit stroke, at(Int(x) * 9, Int(y) * 9), 48.0) }
  grip = stroke[Int(gripped) % stroke.size]
  offset = Offset { x: Int(pull.0) * 200, y: Int(pull.1) * 9 }
  curve = bent(stroke, grip, offset)
  expect curve.first() == curve.last() and bent(stroke, grip, Offset { x: 0, y: 0 }) == stroke
  expect curve.all(point => point.x.abs() <= 20_000 and point.y.abs() <= 1200)
  expect lines(curve).all(((from, to)) => from.distance(to) < 50.0)
  for (from, to) in lines(stroke) {
    for point in [from.toward(to, 0.5), to] {
      expect point.distance(grip) < 500.0 or distance_to(curve, point) < 1.5
    }
  }

  // Nothing stops a bend that's as small as this.
  if offset.x.abs() <= 18_000 and offset.y.abs() <= 45 {
    expect curve.has(at(grip.x + offset.x, grip.y + offset.y))
  }
}
