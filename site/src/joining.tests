import ./cutting { cut }
import ./design { line }
import ./ink { at }

const edges = [-500, 500]

fn shared_out(strokes: [Stroke]) -> List<List<Stroke>> {
  pieces = strokes.flat_map(stroke => cut(stroke, edges))
  List.filled_by(3, tile => pieces.filter(it => it.tile == tile).map(it => it.stroke))
}

fn ends(wholes: [WholeStroke]) -> List<(Point, Point)> {
  wholes.map(whole => (whole.stroke[0], whole.stroke[whole.stroke.size - 1]))
}

test "a stroke that goes there and back is whole again, with each joint once" {
  stroke: Stroke = [at(900, 0), at(-900, 0), at(0, 90)]
  [whole] = whole_strokes(shared_out([stroke]), edges) else panic("there's one stroke")
  expect whole.places.map(place => place.tile) == [2, 1, 0, 1]
  expect whole.stroke == [at(900, 0), at(500, 0), at(-500, 0), at(-900, 0), at(-500, 40), at(0, 90)]
}

test "strokes that touch inside a tile, and a dot on a joint, are separate" {
  ink = shared_out([line(at(0, 0), at(200, 0)), line(at(200, 0), at(500, 0)), [at(500, 0)]])
  expect whole_strokes(ink, edges).size == 3
}

test "strokes that cross on an edge go straight on, in whatever order their pieces are kept" {
  (falling, rising) = (line(at(200, -300), at(800, 300)), line(at(200, 300), at(800, -300)))
  var ink = shared_out([falling, rising])
  if each(false, true) { ink[2].reverse() }
  expect ends(whole_strokes(ink, edges))
    == [(at(200, -300), at(800, 300)), (at(200, 300), at(800, -300))]
}

test "a stroke that's drawn twice is two strokes" {
  stroke = line(at(200, 0), at(800, 0))
  expect whole_strokes(shared_out([stroke, stroke]), edges).map(it => it.places.size) == [2, 2]
}

test "a stroke that goes back and forth through one point of an edge is one stroke" {
  stroke: Stroke = [at(0, 0), at(-1010, 1), at(0, 0), at(-590, 0)]
  expect whole_strokes(shared_out([stroke]), edges).map(it => it.places.size) == [4]
}

test "a loop that closes on an edge is one stroke" {
  ring: Stroke = [at(500, -300), at(800, 0), at(500, 300), at(200, 0), at(500, -300)]
  expect whole_strokes(shared_out([ring]), edges).map(it => it.stroke.size) == [5]
}

test "a stroke that starts on an edge, and comes back through that point, is one stroke" {
  stroke: Stroke = [at(500, 56), at(0, 0), at(800, 35), at(0, 90)]
  expect ends(whole_strokes(shared_out([stroke]), edges)) == [(at(500, 56), at(0, 90))]
}

// On the coarse grid, a stroke often meets an edge at the same point again.
test "any stroke that's cut is whole again" (places: List<(i8, i8)>, is_coarse: Bool) {
  stroke: Stroke = places.map(((x, y)) => {
    if is_coarse { at(Int(x) % 4 * 250, Int(y) % 2 * 300) } else { at(Int(x) * 10, Int(y)) }
  })

  wholes = whole_strokes(shared_out([stroke]), edges)
  pieces = cut(stroke, edges)
  expect wholes.sum(whole => whole.places.size) == pieces.size
  expect wholes.size == min(stroke.size, 1)
  expect wholes.all(whole => stroke.all(point => whole.stroke.has(point)))
}
