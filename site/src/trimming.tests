import ./design { line }
import ./ink { at }

fn press(point: Point) -> Sweep { Sweep { from: point, to: point } }

test "a press splits a line at the circle, even between its points" {
  expect trimmed([at(0, -1000), at(0, 1000)], press(at(0, 300)))
    == [[at(0, -1000), at(0, 188)], [at(0, 412), at(0, 1000)]]
}

test "a quick sweep takes what it passes over, though neither of its ends touches the ink" {
  sweep = Sweep { from: at(-900, 0), to: at(900, 0) }
  expect trimmed([at(0, -300), at(0, 300)], sweep)
    == [[at(0, -300), at(0, -112)], [at(0, 112), at(0, 300)]]
}

test "a dot is rubbed out or left whole, and no cut leaves a dot behind" {
  expect trimmed([at(0, 0)], press(at(110, 0))) == []
  expect trimmed([at(0, 0)], press(at(111, 0))) == [[at(0, 0)]]
  expect trimmed(line(at(0, -112), at(0, 100)), press(at(0, 0))) == []
}

type Scribble = List<(i8, i8)> where 1 <= it.size <= 5

fn place(pair: (i8, i8)) -> Point { at(Int(pair.0) * 4, Int(pair.1) * 4) }

fn is_on(strokes: [Stroke], point: Point) -> Bool {
  strokes.any(stroke => lines(stroke).any(((from, to)) => point.distance_to_line(from, to) < 1.5))
}

// The points of some strokes, with more between them.
fn all_along(strokes: [Stroke]) -> List<Point> {
  strokes.flat_map(stroke => lines(stroke).flat_map(((from, to)) => line(from, to)))
}

test "trimming takes the ink under the circle's path, leaves the rest, and adds none" (
  places: Scribble,
  from: (i8, i8),
  to: (i8, i8),
) {
  stroke: Stroke = places.map(place)
  parts = trimmed(stroke, Sweep { from: place(from), to: place(to) })

  // The model sets the circle down every few units along its way.
  var centers: Stroke = [place(from)]
  draw_line(edit centers, place(to), 8.0)
  for point in all_along([stroke]) {
    if centers.all(center => center.distance(point) > 118.0) { expect is_on(parts, point) }
  }

  for point in all_along(parts) {
    expect is_on([stroke], point) and centers.all(center => center.distance(point) > 108.0)
  }
}
