// Measures how alike two sets of strokes are, whatever order and direction they were drawn in.
import ./ink { Point, Stroke, length }

const sample_spacing = 90.0

// Longer ink is sampled more sparsely, so that a scribble can't make the page slow.
const most_samples = 120.0

// A stroke shorter than this is a dot. It's sampled several times, or it would hardly count.
const dot_length = 130.0
const dot_weight = 2

// Two lines that cross at a right angle count as being twice this far apart.
const slant_weight = 160.0

// Ink that's further off than this is simply missing or stray, however far it is.
const farthest_gap = 480.0

// A short piece of a stroke. Its slant is a vector at twice the angle of the stroke, which is the
// same for both directions along a line. A dot has no slant.
pub data Sample { x: F64, y: F64, slant_x: F64 = 0.0, slant_y: F64 = 0.0 }

// The square of the distance between two samples, with their difference in slant counted in.
pub fn Sample.gap(self, other: Sample) -> F64 {
  (dx, dy) = (@x - other.x, @y - other.y)
  (du, dv) = (@slant_x - other.slant_x, @slant_y - other.slant_y)
  dx * dx + dy * dy + du * du + dv * dv
}

pub fn samples(strokes: [Stroke]) -> List<Sample> {
  spacing = max(sample_spacing, strokes.sum(stroke => length(stroke)) / most_samples)
  strokes.flat_map(stroke => sample_stroke(stroke, spacing))
}

fn sample_stroke(stroke: [Point], spacing: F64) -> List<Sample> {
  if stroke.is_empty() { return [] }
  total = length(stroke)
  if total < dot_length {
    middle = stroke[stroke.size / 2]
    return List.filled(dot_weight, Sample { x: F64(middle.x), y: F64(middle.y) })
  }

  marks = evenly_along(stroke, (total / spacing).ceil().to_int_clamped(1, 1000))
  List.filled_by(marks.size - 1, i => sample_between(marks[i], marks[i + 1]))
}

// The points that cut a stroke into pieces of equal length, with its two ends.
fn evenly_along(stroke: [Point], pieces: Int) -> List<Point> {
  spacing = length(stroke) / F64(pieces)
  var marks: List<Point> = [stroke[0]], walked = 0.0
  for i in 1..stroke.size {
    step = stroke[i - 1].distance(stroke[i])
    while marks.size < pieces and F64(marks.size) * spacing < walked + step {
      marks.push(stroke[i - 1].toward(stroke[i], (F64(marks.size) * spacing - walked) / step))
    }

    walked += step
  }

  marks.push(stroke[stroke.size - 1])
  marks
}

pub fn sample_between(from: Point, to: Point) -> Sample {
  (dx, dy) = (F64(to.x - from.x), F64(to.y - from.y))
  scale = slant_weight / max(dx * dx + dy * dy, 1.0)
  Sample {
    x: F64(from.x + to.x) / 2.0,
    y: F64(from.y + to.y) / 2.0,
    slant_x: (dx * dx - dy * dy) * scale,
    slant_y: 2.0 * dx * dy * scale,
  }
}

// The typical distance between some ink and a skeleton, which is 0 if they're the same. A part of
// the skeleton that's missing counts for more than stray ink, since readers forgive a flourish.
// It's a mean of fourth powers, so that one lost crossbar isn't hidden by a well drawn stem.
pub fn mismatch(ink: [Sample], skeleton: [Sample]) -> F64 {
  if ink.is_empty() or skeleton.is_empty() { return farthest_gap }

  var strays = List.filled(ink.size, farthest_gap * farthest_gap)
  var missing = 0.0
  for bone in skeleton {
    var nearest = farthest_gap * farthest_gap
    for i, sample in ink {
      gap = bone.gap(sample)
      if gap < nearest { nearest = gap }
      if gap < strays[i] { strays[i] = gap }
    }

    missing += nearest * nearest
  }

  stray = strays.sum(gap => gap * gap)
  (0.7 * missing / F64(skeleton.size) + 0.3 * stray / F64(ink.size)).sqrt().sqrt()
}
