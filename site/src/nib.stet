// Turns strokes into SVG path data.
import json { Json }
import ./ink { Point, Stroke }

// A nib's edge reaches this far each way from the pen's path, and is drawn with a line this thick.
// Each nib is the same after a half turn, so the thicks and thins fall alike in both views.
pub table Nib | label: Str   | reach_x: Int | reach_y: Int | thickness: Int {
  broad       | "Broad nib"  | 54           | -42          | 26
  brush       | "Brush"      | 36           | -16          | 90
  fine        | "Fine liner" | 0            | 0            | 58
}

pub Nib is Json

// The path that the pen took, to be drawn as a line.
pub fn centerline(strokes: [Stroke]) -> Text { strokes.map(stroke => polyline(stroke)).join("") }

// The area that the nib swept, to be filled and drawn with its thickness.
pub fn outline(stroke: [Point], nib: Nib) -> Text {
  match stroke {
    [] => ""
    [dot] => ribbon(dab(dot, nib), nib)
    else => ribbons(stroke, nib)
  }
}

// The first point is repeated, since a path with no line in it wouldn't show as a dot.
fn polyline(points: [Point]) -> Text {
  first = points.first() else return ""
  "M{first.x} {first.y}" + points.map(point => "L{point.x} {point.y}").join("")
}

// A dot is a short pull across the nib's edge, which leaves a diamond.
fn dab(dot: Point, nib: Nib) -> Stroke {
  [
    Point { x: dot.x + nib.reach_y, y: dot.y - nib.reach_x },
    Point { x: dot.x - nib.reach_y, y: dot.y + nib.reach_x },
  ]
}

// Wherever the pen moves along its own edge, the ribbon twists over. It's cut there, and each piece
// is wound the same way, so that pieces which overlap don't cancel out and leave a hole.
fn ribbons(stroke: [Point], nib: Nib) -> Text {
  var path = "", start = 0
  for end in 1..stroke.size {
    face = leading_face(stroke[end - 1], stroke[end], nib)
    if end + 1 < stroke.size and leading_face(stroke[end], stroke[end + 1], nib) == face {
      continue
    }

    piece = stroke[start..=end]
    path += if face > 0 { ribbon(piece, nib) } else { ribbon(piece.reversed(), nib) }
    start = end
  }

  path
}

// This is 1 or -1, by which face of the nib goes first, or 0 if the pen moves along its edge. A
// half turn only changes the sign, so a stroke is cut at the same places in both views.
fn leading_face(from: Point, to: Point, nib: Nib) -> Int {
  ((to.y - from.y) * nib.reach_x - (to.x - from.x) * nib.reach_y).clamp(-1, 1)
}

fn ribbon(piece: [Point], nib: Nib) -> Text {
  out = piece.map(point => "{point.x + nib.reach_x} {point.y + nib.reach_y}")
  back = piece.reversed().map(point => "{point.x - nib.reach_x} {point.y - nib.reach_y}")
  "M{(out + back).join("L")}Z"
}
