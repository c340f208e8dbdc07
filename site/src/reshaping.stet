// What Move and Bend do to a stroke.
import math { pi }
import ./frame { farthest_reach, half_height }
import ./ink { Point, Stroke, draw_line, lines, longest_step }

// How far the pointer has gone since it was pressed.
pub data Offset { x: Int, y: Int }

// How closely a point follows the pointer, from not at all to fully.
const fully = 100_000
type Following = Int where 0 <= it <= fully

// A bent part gets a point this often, so that it's a curve and not a few corners.
const bend_step = 16.0

// This is over a step short of 500, so a line that has an end further out than that is still.
const bend_reach = 480

pub fn moved(stroke: [Point], wanted: Offset) -> Stroke {
  claim stays_in_reach(result, stroke)

  // The stroke keeps its shape.
  claim every p, point in stroke {
    result[p].x - point.x == result[0].x - stroke[0].x
      and result[p].y - point.y == result[0].y - stroke[0].y
  }

  // It goes all the way, if there's room.
  claim if every point in stroke { is_in_reach(point.x + wanted.x, point.y + wanted.y) } {
    every p, point in stroke {
      result[p].x == point.x + wanted.x and result[p].y == point.y + wanted.y
    }
  }

  dragged(stroke, List.filled(stroke.size, Following(fully)), wanted)
}

pub fn bent(stroke: [Point], grip: Point, wanted: Offset) -> Stroke {
  runs = lines(stroke).map(((from, to)) => steps_to(from, to))
  before = runs.flatten()
  after = bent_points(before, grip, wanted)

  // A line that doesn't move gains no points, and one that's stretched gains enough to bend again.
  var curve = Stroke(), start = 0
  for p, run in runs {
    (joint, end) = (max(start - 1, 0), start + run.size)
    if after[joint..end] == before[joint..end] {
      curve.push(stroke[p])
    } else {
      for point in after[start..end] { draw_line(edit curve, point, longest_step) }
    }

    start = end
  }

  curve
}

fn steps_to(from: Point, to: Point) -> Stroke {
  if from == to { return [to] }
  var steps: Stroke = [from]
  draw_line(edit steps, to, bend_step)
  steps[1..]
}

fn bent_points(points: [Point], grip: Point, wanted: Offset) -> Stroke {
  claim stays_in_reach(result, points)

  // No point moves if it's half a small letter's height or more from the grip.
  claim every p, point in points {
    if (point.x - grip.x).pow(2) + (point.y - grip.y).pow(2) >= 500 * 500 { result[p] == point }
  }

  dragged(points, points.map(point => following_at(point, grip)), wanted)
}

// This falls along a wave, which is level at the grip and at the end of its reach.
fn following_at(point: Point, grip: Point) -> Following {
  if (point.x - grip.x).pow(2) + (point.y - grip.y).pow(2) >= bend_reach * bend_reach { return 0 }
  wave = (point.distance(grip) / F64(bend_reach) * pi).cos()
  (F64(fully) * (1.0 + wave) / 2.0).round().to_int_clamped(0, fully)
}

spec fn is_in_reach(x: Int, y: Int) -> Bool { x.abs() <= 20_000 and y.abs() <= 1200 }

// No point has left the paper or the pen's reach. One that was already outside is no further out.
spec fn stays_in_reach(after: [Point], before: [Point]) -> Bool {
  after.size == before.size and every p, point in before {
    after[p].x.abs() <= max(20_000, point.x.abs()) and after[p].y.abs() <= max(1200, point.y.abs())
  }
}

// Each direction is limited by itself, so ink that meets the top of the paper can slide along it.
fn dragged(points: [Point], following: [Following], wanted: Offset) -> Stroke {
  require following.size == points.size
  claim stays_in_reach(result, points)

  right = allowed(wanted.x, points.map(point => point.x), following, farthest_reach)
  down = allowed(wanted.y, points.map(point => point.y), following, half_height)
  List.filled_by(points.size, p => {
    Point {
      x: points[p].x + part_of(right, following[p]),
      y: points[p].y + part_of(down, following[p]),
    }
  })
}

// It's rounded to the nearest unit, or the points beside the grip would all fall one short.
fn part_of(distance: Int, following: Following) -> Int {
  claim if following == 0 { result == 0 }
  claim if following == fully { result == distance }
  claim if distance < 0 { result <= 0 } else { result >= 0 }
  claim every room: Int {
    if distance.abs() * following <= room * fully { result.abs() <= room }
  }

  size = (distance.abs() * following + fully / 2) / fully
  if distance < 0 { -size } else { size }
}

// As much of a drag along one axis as takes no point beyond the limit, on either side.
fn allowed(wanted: Int, places: [Int], following: [Following], limit: Int) -> Int {
  require following.size == places.size
  claim if wanted < 0 { wanted <= result <= 0 } else { 0 <= result <= wanted }
  claim every p, place in places {
    result.abs() * following[p] <= room_for(wanted, place, limit) * fully
  }

  claim if every place in places { (place + wanted).abs() <= limit } { result == wanted }

  var distance = wanted.abs()
  for p, place in places {
    room = room_for(wanted, place, limit)
    if following[p] > 0 { distance = min(distance, room * fully / following[p]) }
  }

  if wanted < 0 { -distance } else { distance }
}

fn room_for(wanted: Int, place: Int, limit: Int) -> Int {
  max(if wanted < 0 { limit + place } else { limit - place }, 0)
}
