// What Move does to a stroke.
import ./frame { farthest_reach, half_height }
import ./ink { Point, Stroke }

// How far the pointer has gone since it was pressed.
pub data Offset { x: Int, y: Int }

// How closely a point follows the pointer, from not at all to fully.
const fully = 100_000
type Following = Int where 0 <= it <= fully

pub fn moved(stroke: [Point], wanted: Offset) -> Stroke {
  claim stays_in_reach(result, stroke)

  // The stroke keeps its shape.
  claim every p, point in stroke {
    result[p].x - point.x == result[0].x - stroke[0].x
      and result[p].y - point.y == result[0].y - stroke[0].y
  }

  // It goes all the way, if there's room.
  claim if every point in stroke { is_in_reach(point.x + wanted.x, point.y + wanted.y) } {
    every p, point in stroke {
      result[p].x == point.x + wanted.x and result[p].y == point.y + wanted.y
    }
  }

  dragged(stroke, List.filled(stroke.size, Following(fully)), wanted)
}

spec fn is_in_reach(x: Int, y: Int) -> Bool { x.abs() <= 20_000 and y.abs() <= 1200 }

// No point has left the paper or the pen's reach. One that was already outside is no further out.
spec fn stays_in_reach(after: [Point], before: [Point]) -> Bool {
  after.size == before.size and every p, point in before {
    after[p].x.abs() <= max(20_000, point.x.abs()) and after[p].y.abs() <= max(1200, point.y.abs())
  }
}

// Each direction is limited by itself, so ink that meets the top of the paper can slide along it.
fn dragged(points: [Point], following: [Following], wanted: Offset) -> Stroke {
  require following.size == points.size

  right = allowed(wanted.x, points.map(point => point.x), following, farthest_reach)
  down = allowed(wanted.y, points.map(point => point.y), following, half_height)
  List.filled_by(points.size, p => {
    Point {
      x: points[p].x + right * following[p] / fully,
      y: points[p].y + down * following[p] / fully,
    }
  })
}

// As much of a drag along one axis as takes no point beyond the limit, on either side.
fn allowed(wanted: Int, places: [Int], following: [Following], limit: Int) -> Int {
  require following.size == places.size

  var distance = wanted.abs()
  for p, place in places {
    room = max(limit - if wanted < 0 { -place } else { place }, 0)
    if following[p] > 0 { distance = min(distance, room * fully / following[p]) }
  }

  if wanted < 0 { -distance } else { distance }
}
