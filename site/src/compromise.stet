// Proposes where ink should go so that it lies close to both guides at once. Nothing here is
// trusted: correction.stet decides how much of a proposal is kept.
//
// Both guides tug at the ink, and the paper bends smoothly to follow. Since it's the paper that
// moves, strokes that touch go on touching. It's stiff at first, so that whole strokes slide into
// place, and softer in each later round, so that they take the guides' shapes.
import ./ink { Point, Stroke, map_points, seen_from }
import ./layout { Layout }
import ./likeness { Sample, mismatch, samples }

const stiffnesses = [440.0, 360.0, 300.0, 260.0, 230.0, 210.0]

// A guide has no effect on ink beyond this distance.
const tug_range = 440.0

// A joined end is pinned, and the ink beside it is freed over this distance.
const join_length = 300.0

data Tug { x: F64, y: F64, dx: F64, dy: F64, weight: F64 }

pub fn compromise(layout: Layout, drawn: [Stroke]) -> List<Stroke> {
  upright = samples(layout.guide(:upright))
  turned = samples(seen_from(:turned, layout.guide(:turned)))
  var strokes = drawn.map(stroke => steadied(steadied(stroke)))
  var upright_say = 0.5
  for stiffness in stiffnesses {
    ink = samples(strokes)
    upright_say = rebalanced(upright_say, mismatch(ink, upright), mismatch(ink, turned))
    all_tugs = tugs(ink, upright, upright_say) + tugs(ink, turned, 1.0 - upright_say)
    strokes = map_points(strokes, point => bent(point, all_tugs, stiffness))
  }

  List.filled_by(
    drawn.size,
    i => with_joins_pinned(drawn[i], steadied(strokes[i]), layout.half_width),
  )
}

// Gives more say to whichever guide is further from the ink.
fn rebalanced(say: F64, own_mismatch: F64, other_mismatch: F64) -> F64 {
  own = say * (own_mismatch + 10.0)
  other = (1.0 - say) * (other_mismatch + 10.0)
  (own / (own + other)).clamp(0.15, 0.85)
}

// All ink is drawn to the guide, and each part of the guide draws the nearest ink to it. But that
// waits until there's nearly enough ink, or a letter's first stroke would be dragged across to
// stand in for those that are still to come.
fn tugs(ink: [Sample], guide: [Sample], say: F64) -> List<Tug> {
  readiness = ((F64(ink.size) / F64(guide.size) - 0.45) / 0.25).clamp(0.0, 1.0)
  filling =
    guide.filter_map(bone => tug(try ink.min_by(sample => sample.gap(bone)), bone, say * readiness))
  tidying =
    ink.filter_map(sample => tug(sample, try guide.min_by(bone => bone.gap(sample)), say * 0.4))
  filling + tidying
}

fn tug(sample: Sample, bone: Sample, say: F64) -> Tug? {
  slack = 1.0 - sample.gap(bone) / (tug_range * tug_range)
  if slack <= 0.0 { return none }
  Tug {
    x: sample.x,
    y: sample.y,
    dx: bone.x - sample.x,
    dy: bone.y - sample.y,
    weight: say * slack.sqrt(),
  }
}

// Moves a point by the average of the tugs near it.
fn bent(point: Point, all_tugs: [Tug], stiffness: F64) -> Point {
  (x, y) = (F64(point.x), F64(point.y))
  reach = 4.0 * stiffness * stiffness

  // The paper has some weight of its own, so a faint tug moves it only a little.
  var dx = 0.0, dy = 0.0, total = 0.2
  for each_tug in all_tugs {
    (across, down) = (each_tug.x - x, each_tug.y - y)
    nearness = 1.0 - (across * across + down * down) / reach
    if nearness <= 0.0 { continue }
    weight = each_tug.weight * nearness * nearness * nearness
    dx += each_tug.dx * weight
    dy += each_tug.dy * weight
    total += weight
  }

  Point.nearest(x + dx / total, y + dy / total)
}

// Takes the tremor out of a stroke, and leaves its ends and its sharp corners where they are.
fn steadied(stroke: [Point]) -> Stroke {
  List.filled_by(stroke.size, i => {
    if i == 0 or i == stroke.size - 1 or is_corner(stroke, i) { return stroke[i] }
    stroke[i].toward(stroke[i - 1].toward(stroke[i + 1], 0.5), 0.5)
  })
}

fn is_corner(stroke: [Point], i: Int) -> Bool {
  (before, here, after) = (stroke[max(i - 2, 0)], stroke[i], stroke[min(i + 2, stroke.size - 1)])
  before.distance(after) < 0.8 * (before.distance(here) + here.distance(after))
}

// A stroke that ends on the edge of its pairing carries on in the next one, which is corrected
// separately. So that end mustn't move.
fn with_joins_pinned(drawn: [Point], moved: [Point], half_width: Int) -> Stroke {
  if drawn.is_empty() { return [] }
  joins = [drawn[0], drawn[drawn.size - 1]].filter(end => end.x.abs() == half_width)
  List.filled_by(drawn.size, i => {
    nearest = joins.map(end => end.distance(drawn[i])).min() else join_length
    drawn[i].toward(moved[i], min(nearest / join_length, 1.0))
  })
}
