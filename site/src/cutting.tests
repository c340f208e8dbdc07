import ./ink { at }

const edges = [-500, 500]

test "a stroke that only pokes into the next tile stays whole" {
  stroke: Stroke = [at(-589, 0), at(0, 0), at(589, 90)]
  expect cut(stroke, edges) == [Piece { tile: 1, stroke }]
}

test "a joined stroke is cut exactly on each edge, in either direction" {
  expect cut([at(-700, 0), at(-300, 100), at(700, 200)], edges) == [
    Piece { tile: 0, stroke: [at(-700, 0), at(-500, 50)] },
    Piece { tile: 1, stroke: [at(-500, 50), at(-300, 100), at(500, 180)] },
    Piece { tile: 2, stroke: [at(500, 180), at(700, 200)] },
  ]
  expect cut([at(1000, 0), at(-1000, 0)], edges).map(piece => piece.tile) == [2, 1, 0]
}

test "a dot on an edge goes to one tile" {
  expect cut([at(500, 7)], edges) == [Piece { tile: 2, stroke: [at(500, 7)] }]
}

test "cutting loses no point, and adds none except on an edge" (places: List<(i8, i8)>) {
  stroke: Stroke = places.map(((x, y)) => at(Int(x) * 10, Int(y)))
  pieces = cut(stroke, edges)
  kept = pieces.flat_map(piece => piece.stroke)
  expect kept.filter(point => not edges.has(point.x))
    == stroke.filter(point => not edges.has(point.x))
  for i in 1..pieces.size {
    expect pieces[i - 1].stroke.last() == pieces[i].stroke.first()
    expect (pieces[i - 1].tile - pieces[i].tile).abs() == 1
  }
}

// The claims say nothing of a call that panics, or of which tile a piece goes to.
test "any stroke can be cut, and a point well inside a tile goes to that tile" (
  places: List<(i8, i8)>,
  lines: List<i8>,
) {
  stroke: Stroke = places.map(((x, y)) => at(Int(x) * 50, Int(y)))
  row = lines.map(line => Int(line) * 50).sorted()
  for piece in cut(stroke, row) {
    left = if piece.tile == 0 { -50_000 } else { row[piece.tile - 1] }
    right = row.get(piece.tile) else 50_000
    for point in piece.stroke {
      expect left <= point.x <= right or row.any(edge => (point.x - edge).abs() < 90)
    }
  }
}
