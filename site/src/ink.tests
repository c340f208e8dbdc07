pub fn at(x: Coordinate, y: Coordinate) -> Point { Point { x, y } }

test "a half turn flips both ways, and isn't a mirror" {
  strokes: List<Stroke> = [[at(10, -20), at(0, 35)], [at(-7, 7)]]
  expect seen_from(:turned, strokes) == [[at(-10, 20), at(0, -35)], [at(7, -7)]]
  expect seen_from(:upright, strokes) == strokes
}

test "two half turns change nothing" (strokes: List<Stroke>) {
  expect seen_from(:turned, seen_from(:turned, strokes)) == strokes
}

test "a long line is drawn in even steps, and standing still adds no point" {
  var stroke = Stroke()
  for point in [at(0, 0), at(90, -120), at(90, -120)] { draw_line(edit stroke, point, 50.0) }
  expect stroke == [at(0, 0), at(30, -40), at(60, -80), at(90, -120)]
}
