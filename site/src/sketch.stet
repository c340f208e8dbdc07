// Suggests ink for a pairing, for someone who wants a place to start.
import ./compromise { compromise }
import ./ink { Point, Side, Stroke, length, seen_from }
import ./layout { Layout }
import ./likeness { Sample, sample_between, samples }
import ./reading { Score, read_ink }

// A part of a guide that's this far from all the ink needs a stroke of its own.
const uncovered_gap = 250.0
const shortest_addition = 200.0

// Of two sketches that read about as well, the one with fewer strokes looks better.
const stroke_cost = 45

pub data Sketch { strokes: List<Stroke>, score: Score }

pub fn sketch(layout: Layout) -> Sketch {
  tries = Side.all.flat_map(side => tries_from(layout, side))
  sketches = tries.map(strokes => Sketch { strokes, score: read_ink(layout, strokes).weaker() })
  sketches.max_by(it => it.merit()) else panic("each side has tries")
}

fn Sketch.merit(self) -> Int { @score - stroke_cost * @strokes.size }

// Starts from one side's letters and bends them toward the other's, and then tries adding what the
// other still lacks.
fn tries_from(layout: Layout, side: Side) -> List<List<Stroke>> {
  bent = compromise(layout, seen_from(side, layout.guide(side)))
  ink = samples(bent)
  other = seen_from(side.other(), layout.guide(side.other()))
  additions = other.flat_map(stroke => uncovered_parts(stroke, ink))
  longest = additions.max_by(stroke => length(stroke)) else return [bent]
  var tries: List<List<Stroke>> = [bent, compromise(layout, bent + [longest])]
  if additions.size > 1 { tries.push(compromise(layout, bent + additions)) }
  tries
}

fn uncovered_parts(stroke: [Point], ink: [Sample]) -> List<Stroke> {
  is_bare = List.filled_by(stroke.size, i => {
    bone = sample_between(stroke[max(i - 1, 0)], stroke[min(i + 1, stroke.size - 1)])
    ink.all(sample => sample.gap(bone) > uncovered_gap * uncovered_gap)
  })

  if is_bare.all(it => it) { return [stroke] }

  // Each part runs on for a few points, so that it grows out of the ink that's there.
  var parts = List<Stroke>(), start = 0
  for run in is_bare.chunks_by(it => it) {
    end = start + run.size
    if run[0] and length(stroke[start..end]) >= shortest_addition {
      parts.push(stroke[max(start - 3, 0)..min(end + 3, stroke.size)])
    }

    start = end
  }

  parts
}
