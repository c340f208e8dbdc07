// The notation that the skeletons are written in, which is a small part of SVG's path data.
//
// "M x,y" starts a stroke, "L x,y" draws a line, and "C x,y x,y x,y" draws a cubic curve. To be
// easy to write by hand, the units are hundredths of a small letter's height, and y runs upward
// from the baseline.
import ./ink { Point, Stroke, draw_line }

const spacing = 45.0
const curve_steps = 40

// This is only for strokes that are written in the source, so a slip in one is a bug.
pub fn parse_strokes(notation: Str) -> List<Stroke> {
  var strokes = List<Stroke>()
  var rest = notation.words().list()[..]
  while rest.first() is some(command) {
    count = if command == "C" { 3 } else { 1 }
    points = rest[1..=count].map(parse_point)
    rest = rest[count + 1..]

    if command == "M" { strokes.push([]) }
    edit stroke = strokes.last() else panic("a skeleton starts with M")
    match command {
      "M" | "L" => draw_line(edit stroke, points[0], spacing)
      "C" => draw_curve(edit stroke, points[0], points[1], points[2])
      else => panic("a skeleton has only M, L and C")
    }
  }

  strokes
}

fn parse_point(pair: Str) -> Point {
  (across, some(up)) = pair.cut(',') else panic("a point is written x,y")
  x = across.to_int() else panic("x is a whole number")
  y = up.to_int() else panic("y is a whole number")
  Point { x: x * 10, y: 500 - y * 10 }
}

fn draw_curve(edit stroke: Stroke, first: Point, second: Point, end: Point) {
  start = stroke[stroke.size - 1]
  for step in 1..curve_steps {
    point = on_curve(start, first, second, end, F64(step) / F64(curve_steps))
    is_clear_of_end = point.distance(end) >= spacing / 2.0
    if is_clear_of_end and point.distance(stroke[stroke.size - 1]) >= spacing * 0.8 {
      stroke.push(point)
    }
  }

  stroke.push(end)
}

fn on_curve(start: Point, first: Point, second: Point, end: Point, t: F64) -> Point {
  s = 1.0 - t
  weighted = [
    (start, s * s * s),
    (first, 3.0 * s * s * t),
    (second, 3.0 * s * t * t),
    (end, t * t * t),
  ]
  Point.nearest(
    weighted.sum(((point, weight)) => F64(point.x) * weight),
    weighted.sum(((point, weight)) => F64(point.y) * weight),
  )
}
