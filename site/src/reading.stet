// Reads a pairing's ink from both sides, and scores each of its letters.
import ./alphabet { forms_of }
import ./ink { Side, Stroke, are_half_turn_apart, seen_from }
import ./layout { Layout, Slot, divide_between, stretch_toward }
import ./likeness { Sample, mismatch, samples }
import ./words { Letter }

// Scores are in tenths of a percent, so that a small improvement can be told from none.
pub type Score = Int where 0 <= it <= 1000

// A letter that scores less than this is weak.
pub const clear_score: Score = 750

// A score is halved if the ink is this far from the skeleton, or this much closer to a rival's.
const tolerance = 195.0
const rival_tolerance = 65.0

// Each skeleton's worth of surplus ink counts as this much distance.
const clutter_cost = 70.0

// `rival` is another letter that the ink looks more like.
pub data LetterReading { letter: Letter, score: Score, has_ink: Bool = true, rival: Letter? = none }

pub data Reading { upright: List<LetterReading>, turned: List<LetterReading> }

pub fn LetterReading.is_weak(self) -> Bool { @score < clear_score }

// It's rounded down, so that a weak letter never shows the mark that a clear one needs.
pub fn percent(score: Score) -> Int { score / 10 }

pub fn Reading.letters(self, side: Side) -> [LetterReading] {
  if side == :upright { @upright } else { @turned }
}

// It has a score for each of the layout's letters, in order.
pub spec fn Reading.is_of(self, layout: Layout) -> Bool {
  @upright.map(it => it.letter) == layout.upright.map(slot => slot.letter)
    and @turned.map(it => it.letter) == layout.turned.map(slot => slot.letter)
}

// One side reads only as well as its worst letter.
pub fn Reading.score(self, side: Side) -> Score {
  claim every letter in @letters(side) { result <= letter.score }
  claim @letters(side).is_empty() or any letter in @letters(side) { result == letter.score }

  @letters(side).min_by(letter => letter.score)?.score else 0
}

pub fn Reading.weaker(self) -> Score {
  claim result <= @score(:upright) and result <= @score(:turned)
  claim result == @score(:upright) or result == @score(:turned)

  min(@score(:upright), @score(:turned))
}

pub fn read_ink(layout: Layout, strokes: [Stroke]) -> Reading {
  // No letter escapes being scored.
  claim result.is_of(layout)

  // One word is read from the ink as it lies, and the other in the same way after a half turn.
  claim result.upright == read_slots(layout.upright, strokes)
  claim every turned: List<Stroke> {
    if are_half_turn_apart(strokes, turned) { result.turned == read_slots(layout.turned, turned) }
  }

  Reading {
    upright: read_slots(layout.upright, strokes),
    turned: read_slots(layout.turned, seen_from(:turned, strokes)),
  }
}

// The strokes are the right way up for these letters.
fn read_slots(slots: [Slot], strokes: [Stroke]) -> List<LetterReading> {
  ink = samples(strokes)
  match slots {
    [first, second] => {
      divide = F64(divide_between(first, second))
      [
        read_letter(first.letter, ink.filter(sample => sample.x < divide)),
        read_letter(second.letter, ink.filter(sample => sample.x >= divide)),
      ]
    }
    else => slots.map(slot => read_letter(slot.letter, ink))
  }
}

// Ink can lie close to a c and still be an o, so a letter also loses by how far a rival leads it.
fn read_letter(letter: Letter, ink: [Sample]) -> LetterReading {
  if ink.is_empty() { return LetterReading { letter, score: 0, has_ink: false } }

  distances = Letter.all.map(other => distance_to(other, ink))
  closest = distances.find_min_by(distance => distance) else panic("the alphabet has letters")
  own = distances[Int(letter)]
  lead = own - distances[closest]
  score = 1000.0 / (1.0 + (own / tolerance).powi(4)) / (1.0 + (lead / rival_tolerance).powi(2))
  LetterReading {
    letter,
    score: score.round().to_int_clamped(0, 1000),
    rival: if lead > 0.0 and distances[closest] < tolerance { Letter.all[closest] } else { none },
  }
}

data Template { width: Int, samples: List<Sample> }

const templates: List<List<Template>> = Letter.all.map(letter => {
  forms_of(letter).map(form => Template { width: form.width, samples: samples(form.strokes) })
})

// How far the ink is from the letter's closest form. Each form is first moved sideways and
// stretched to meet the ink, but never up or down, since height is what tells an h from an n.
fn distance_to(letter: Letter, ink: [Sample]) -> F64 {
  (left, right) = extent(ink)
  var closest = F64.infinity()
  for template in templates[Int(letter)] {
    stretch = stretch_toward(template.width, right - left)
    placed =
      template.samples.map(bone => Sample { ..bone, x: (left + right) / 2.0 + bone.x * stretch })
    closest = min(closest, mismatch(ink, placed) + clutter(ink.size, placed.size))
  }

  closest
}

// Lines that run side by side all lie near the skeleton, but they blot the letter out.
fn clutter(ink_size: Int, skeleton_size: Int) -> F64 {
  max(F64(ink_size) / F64(skeleton_size) - 1.25, 0.0) * clutter_cost
}

fn extent(ink: [Sample]) -> (F64, F64) {
  var left = F64.infinity(), right = -F64.infinity()
  for sample in ink { (left, right) = (min(left, sample.x), max(right, sample.x)) }
  (left, right)
}
