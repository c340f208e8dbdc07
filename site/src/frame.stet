// The part of the sheet that a view shows.
import ./ink { Point, Side, Stroke, x_seen_from }

pub const half_height = 1200

// The views widen to show a flourish, so without this limit, ink could be led further out with each
// change of words, until it couldn't be saved.
pub const farthest_reach = 20_000

pub data Frame { center: Int, half_width: Int }

// A short word isn't blown up to fill the width, or the two views wouldn't fit in the window.
pub fn Frame.around(row_half_width: Int, strokes: [Stroke], least_half_width: Int) -> Frame {
  // No ink is out of sight to either side, where it couldn't be erased.
  claim every stroke in strokes {
    every point in stroke { (point.x - result.center).abs() <= result.half_width }
  }

  // Ink gets no margin, or each stroke that ran to the edge would widen the frame again.
  var half_width = max(row_half_width + 150, least_half_width)
  for stroke in strokes {
    for point in stroke { half_width = max(half_width, point.x.abs()) }
  }

  Frame { center: 0, half_width }
}

pub fn Frame.left(self, side: Side) -> Int { x_seen_from(side, @center) - @half_width }

pub fn Frame.view_box(self, side: Side) -> Text {
  "{@left(side)} {-half_height} {2 * @half_width} {2 * half_height}"
}

// The point of the upright sheet that's at a place in a view. `across` and `down` run from 0 to 1,
// and a pointer that has left the view stops at its edge.
pub fn Frame.point_at(self, side: Side, across: F64, down: F64) -> Point {
  x = F64(@left(side)) + across.clamp(0.0, 1.0) * F64(2 * @half_width)
  y = (2.0 * down.clamp(0.0, 1.0) - 1.0) * F64(half_height)
  Point.nearest(x.clamp(-F64(farthest_reach), F64(farthest_reach)), y).seen_from(side)
}

test "opposite corners of the two views are the same point" {
  frame = Frame { center: 300, half_width: 2000 }
  expect frame.point_at(:upright, 0.0, 0.0) == Point { x: -1700, y: -1200 }
  expect frame.point_at(:turned, 1.0, 1.0) == Point { x: -1700, y: -1200 }
  expect frame.point_at(:turned, 7.0, -3.0) == Point { x: -1700, y: 1200 }
  expect frame.view_box(:turned) == "-2300 -1200 4000 2400"
}

test "a stroke that runs to the edge of a view doesn't widen it" {
  frame = Frame.around(1000, [[Point { x: -2500, y: 0 }]], 1700)
  expect frame.half_width == 2500
  expect Frame.around(1000, [[frame.point_at(:upright, 9.0, 0.5)]], 1700) == frame
}

test "however wide a view gets, the pen stays where its ink can be saved" {
  frame = Frame { center: 0, half_width: 40_000 }
  expect frame.point_at(each(Side.all), each(0.0, 1.0), 0.5).x.abs() == 20_000
}
