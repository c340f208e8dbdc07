// What Trim does to a stroke.
import ./ink { Point, Stroke, draw_line, length, lines, tool_radius }

// A line is cut to within this of the circle, which is far less than a pixel.
const precision = 2.0

// A leftover that's shorter than this would be painted and scored as a dot that nobody drew.
const least_length = 5.0

// Trim's circle, going straight from one point to another.
pub data Sweep { from: Point, to: Point }

fn Sweep.distance(self, point: Point) -> F64 { point.distance_to_line(@from, @to) }
fn Sweep.covers(self, point: Point) -> Bool { @distance(point) <= tool_radius }

// The parts of a stroke that a sweep leaves.
pub fn trimmed(stroke: [Point], sweep: Sweep) -> List<Stroke> {
  claim every part in result {
    every point in part { not sweep.covers(point) }
  }

  var parts = List<Stroke>(), part = Stroke()
  for (from, to) in lines(stroke) {
    if gap_in(from, to, sweep) is some(gap) {
      if gap.before is some(point) { part.push(point) }
      parts.push(replace(edit part, []))
      if gap.after is some(point) { part.push(point) }
    }

    if not sweep.covers(to) { part.push(to) }
  }

  if parts.is_empty() { return [part] }
  (parts + [part]).filter(it => length(it) >= least_length)
}

// The new ends to each side of a cut. There's none where one of the line's own ends will do.
data Gap { before: Point?, after: Point? }

// A sweep has no dents, so it covers a line in one stretch or not at all.
fn gap_in(from: Point, to: Point, sweep: Sweep) -> Gap? {
  if sweep.distance(to) > tool_radius + from.distance(to) { return none }
  var steps: Stroke = [from]
  draw_line(edit steps, to, precision)
  first = try steps.find_where(point => sweep.covers(point))
  last = try steps.find_last_where(point => sweep.covers(point))
  Gap {
    before: if first > 1 { steps[first - 1] } else { none },
    after: if last + 2 < steps.size { steps[last + 1] } else { none },
  }
}
