// Strokes of ink, and the rule that the two views are a half turn apart.
//
// Coordinates are whole numbers, so a half turn loses nothing to rounding. The origin is the point
// that the ink turns about, y runs downward, and a small letter reaches from -500 to 500.

const farthest = 50_000  // This is well beyond the edge of the widest sheet.

// Every tool but the pen works within this circle.
pub const tool_radius = 110.0

pub type Coordinate = Int where -farthest <= it <= farthest
pub data Point { x: Coordinate, y: Coordinate }

// The points that the pen passed through. A stroke of one point is a dot.
pub type Stroke = List<Point>

// Whether ink can be saved with nothing lost: each stroke has a point, and each number fits an i16.
pub fn can_be_saved(strokes: [Stroke]) -> Bool {
  strokes.all(stroke => {
    not stroke.is_empty() and stroke.all(point => fits_i16(point.x) and fits_i16(point.y))
  })
}

fn fits_i16(number: Int) -> Bool { -32_768 <= number <= 32_767 }

// Nothing that's drawn on the sheet comes near the limits of an i16.
pub fn narrowed(coordinate: Int) -> i16 { i16(coordinate.clamp(-32_768, 32_767)) }

// The two ways of looking at the sheet.
pub type Side = upright | turned

pub fn Side.other(self) -> Side {
  if self == :upright { :turned } else { :upright }
}

// Where a place across the upright sheet is, as it's seen from a side.
pub fn x_seen_from(side: Side, x: Int) -> Int {
  if side == :upright { x } else { -x }
}

pub fn Point.nearest(x: F64, y: F64) -> Point {
  Point {
    x: x.round().to_int_clamped(-farthest, farthest),
    y: y.round().to_int_clamped(-farthest, farthest),
  }
}

pub fn Point.distance(self, other: Point) -> F64 { F64(@x - other.x).hypot(F64(@y - other.y)) }

// The point that's the given fraction of the way from this one to the other.
pub fn Point.toward(self, other: Point, fraction: F64) -> Point {
  Point.nearest(F64(@x) + F64(other.x - @x) * fraction, F64(@y) + F64(other.y - @y) * fraction)
}

// How far along the line between two others, from 0 to 1, this point comes nearest to it.
pub fn Point.fraction_along(self, from: Point, to: Point) -> F64 {
  if from == to { return 0.0 }
  (dx, dy) = (F64(to.x - from.x), F64(to.y - from.y))
  ((F64(@x - from.x) * dx + F64(@y - from.y) * dy) / (dx * dx + dy * dy)).clamp(0.0, 1.0)
}

pub fn Point.distance_to_line(self, from: Point, to: Point) -> F64 {
  fraction = @fraction_along(from, to)
  dx = F64(from.x - @x) + F64(to.x - from.x) * fraction
  dy = F64(from.y - @y) + F64(to.y - from.y) * fraction
  (dx * dx + dy * dy).sqrt()
}

// The lines that lead to each of a stroke's points. The first has no length, so a dot has one too.
pub fn lines(stroke: [Point]) -> List<(Point, Point)> {
  List.filled_by(stroke.size, i => (stroke[max(i - 1, 0)], stroke[i]))
}

pub fn length(stroke: [Point]) -> F64 {
  var total = 0.0
  for i in 1..stroke.size { total += stroke[i - 1].distance(stroke[i]) }
  total
}

pub fn Point.seen_from(self, side: Side) -> Point {
  if side == :upright { self } else { Point { x: -@x, y: -@y } }
}

pub fn map_points(strokes: [Stroke], change: fn(Point) -> Point) -> List<Stroke> {
  strokes.map(stroke => stroke.map(point => change(point)))
}

// Every point of every stroke has moved this far to the right, and nothing else has changed.
pub spec fn is_shifted(moved: [Stroke], strokes: [Stroke], right: Int) -> Bool {
  moved.size == strokes.size and every s, stroke in strokes {
    moved[s].size == stroke.size and every p, point in stroke {
      moved[s][p].x == point.x + right and moved[s][p].y == point.y
    }
  }
}

pub fn shifted(strokes: [Stroke], right: Int) -> List<Stroke> {
  claim is_shifted(result, strokes, right)

  map_points(strokes, point => Point { x: point.x + right, y: point.y })
}

// Each stroke has its twin, point for point, on the opposite side of the origin.
pub spec fn are_half_turn_apart(these: [Stroke], those: [Stroke]) -> Bool {
  these.size == those.size and every s, stroke in these {
    stroke.size == those[s].size and every p, point in stroke {
      point.x + those[s][p].x == 0 and point.y + those[s][p].y == 0
    }
  }
}

pub fn seen_from(side: Side, strokes: [Stroke]) -> List<Stroke> {
  claim if side == :upright { result == strokes } else { are_half_turn_apart(strokes, result) }

  strokes.map(stroke => stroke.map(point => point.seen_from(side)))
}

// What's drawn in the turned view is turned to be stored, and turned again to be shown.
pub proof fn comes_back_where_it_was_drawn(point: Point, side: Side) {
  claim point.seen_from(side).seen_from(side) == point
}

// No gap in a stroke that's made by hand is longer than this.
pub const longest_step = 48.0

// Adds points along the line from the end of the stroke, so that no gap is longer than `spacing`.
// A correction can bend a stroke only at its points.
pub fn draw_line(edit stroke: Stroke, to: Point, spacing: F64) {
  from = copy stroke.last() else return stroke.push(to)
  steps = (from.distance(to) / spacing).ceil().to_int_clamped()
  for step in 1..=steps { stroke.push(from.toward(to, F64(step) / F64(steps))) }
}
