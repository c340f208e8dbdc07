test "the notation's baseline is the foot of the band" {
  strokes = parse_strokes("M 0,0 L 8,0 M 3,100")
  expect strokes[0] == [Point { x: 0, y: 500 }, Point { x: 40, y: 500 }, Point { x: 80, y: 500 }]
  expect strokes[1] == [Point { x: 30, y: -500 }]
}

test "a curve passes through its middle and ends at its last point" {
  curve = parse_strokes("M 0,0 C 0,80 60,80 60,0")[0]
  expect curve.any(point => point.distance(Point { x: 300, y: -100 }) < 30.0)
  expect curve.last() == Point { x: 600, y: 500 }
}
