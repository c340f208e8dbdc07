// The rule that a correction is kept only if it improves the weaker of the two readings, and makes
// no clear letter weak.
import ./frame { half_height }
import ./ink { Coordinate, Point, Side, Stroke }
import ./layout { Layout }
import ./reading { LetterReading, Reading, read_ink }

// The slider's notches, from the ink as it was drawn to the whole compromise.
pub const full_pull = 10
pub type Pull = Int where 0 <= it <= full_pull

// Each notch may move a point this far across and this far up or down.
const nudge_per_notch = 30

pub data Version { strokes: List<Stroke>, reading: Reading }

// One pairing's ink at every notch of the slider. The first version is what was drawn.
pub type Corrections { pub readonly layout: Layout, versions: List<Version> }
  claim @versions.size == full_pull + 1
  // No score is stale or made up.
  claim every version in @versions { version.reading == read_ink(@layout, version.strokes) }
  claim every version in @versions { version.reading.is_of(@layout) }
  claim every pull in 1..@versions.size { is_same_or_better(@versions[pull], @versions[pull - 1]) }
  claim every pull in 1..@versions.size {
    every less in 0..pull {
      stays_clear(@versions[pull].reading, @versions[less].reading)
    }
  }
  claim every pull, version in @versions {
    is_within(pull * 30, version.strokes, @versions[0].strokes)
  }
  claim every version in @versions { stays_on_paper(version.strokes, @versions[0].strokes) }

spec fn is_same_or_better(later: Version, earlier: Version) -> Bool {
  later == earlier or later.reading.weaker() > earlier.reading.weaker()
}

// Each letter of either word that scored 75% or more still does.
pub spec fn stays_clear(later: Reading, earlier: Reading) -> Bool {
  letters_stay_clear(later.upright, earlier.upright)
    and letters_stay_clear(later.turned, earlier.turned)
}

spec fn letters_stay_clear(later: [LetterReading], earlier: [LetterReading]) -> Bool {
  later.size == earlier.size
    and every i, letter in earlier { letter.score < 750 or later[i].score >= 750 }
}

// No stroke or point has been added or lost, and none has moved further than the limit.
pub spec fn is_within(limit: Int, moved: [Stroke], drawn: [Stroke]) -> Bool {
  moved.size == drawn.size and every s, stroke in drawn {
    moved[s].size == stroke.size and every p, point in stroke {
      (moved[s][p].x - point.x).abs() <= limit and (moved[s][p].y - point.y).abs() <= limit
    }
  }
}

// No point that was between the top and the bottom of the views has been moved out of them.
spec fn stays_on_paper(moved: [Stroke], drawn: [Stroke]) -> Bool {
  moved.size == drawn.size and every s, stroke in drawn {
    moved[s].size == stroke.size and every p, point in stroke {
      if point.y.abs() <= half_height { moved[s][p].y.abs() <= half_height }
    }
  }
}

// `proposal` can be anything at all. Each notch tries going a little further toward it.
pub fn Corrections.new(layout: Layout, drawn: [Stroke], proposal: [Stroke]) -> Corrections {
  claim result.layout == layout and result.drawn() == drawn

  // A step toward the proposal that would help is passed over only to spare a clear letter.
  claim every pull in 1..=full_pull {
    step = read_ink(layout, pulled(drawn, proposal, pull))
    result.at(pull).reading.weaker() >= step.weaker()
      or not stays_clear(step, result.at(pull - 1).reading)
  }

  var versions: List<Version> = [Version { strokes: drawn, reading: read_ink(layout, drawn) }]
  for pull in 1..=full_pull {
    invariant every more in 1..versions.size {
      every less in 0..more { stays_clear(versions[more].reading, versions[less].reading) }
    }

    invariant every done in 1..versions.size {
      step = read_ink(layout, pulled(drawn, proposal, done))
      versions[done].reading.weaker() >= step.weaker()
        or not stays_clear(step, versions[done - 1].reading)
    }

    strokes = pulled(drawn, proposal, pull)
    candidate = Version { strokes, reading: read_ink(layout, strokes) }
    kept = versions[pull - 1]
    versions.push(if is_worth_keeping(candidate.reading, kept.reading) { candidate } else { kept })
  }

  Corrections { layout, versions }
}

// The same ink at every notch.
pub fn Corrections.withheld(layout: Layout, drawn: [Stroke]) -> Corrections {
  claim result.layout == layout and result.drawn() == drawn and result.change_nothing()

  version = Version { strokes: drawn, reading: read_ink(layout, drawn) }
  Corrections { layout, versions: List.filled(full_pull + 1, version) }
}

pub spec fn Corrections.change_nothing(self) -> Bool {
  every version in @versions { version == @versions[0] }
}

fn is_worth_keeping(after: Reading, before: Reading) -> Bool {
  after.weaker() > before.weaker()
    and not weakens_any(after.upright, before.upright)
    and not weakens_any(after.turned, before.turned)
}

fn weakens_any(after: [LetterReading], before: [LetterReading]) -> Bool {
  require after.size == before.size
  claim result == not letters_stay_clear(after, before)

  any i, letter in before { not letter.is_weak() and after[i].is_weak() }
}

pub fn Corrections.drawn(self) -> [Stroke] { @versions[0].strokes }

pub fn Corrections.at(self, pull: Pull) -> read Version {
  claim result.reading == read_ink(@layout, result.strokes)
  claim result.strokes == @drawn() or result.reading.weaker() > read_ink(@layout, @drawn()).weaker()

  // After a correction, every letter on both sides reads better than the worst one did before.
  claim result.strokes == @drawn() or every side: Side {
    every letter in result.reading.letters(side) {
      letter.score > read_ink(@layout, @drawn()).weaker()
    }
  }

  // A correction is gentle, and with the slider at nothing there's none.
  claim is_within(pull * 30, result.strokes, @drawn())

  @versions[pull]
}

// Moving the slider up never makes a pairing harder to read.
pub proof fn more_pull_is_never_worse(corrections: Corrections, less: Pull, more: Pull) {
  require less <= more
  claim corrections.at(less).reading.weaker() <= corrections.at(more).reading.weaker()
  claim is_same_or_better(corrections.at(more), corrections.at(less))
  claim stays_clear(corrections.at(more).reading, corrections.at(less).reading)
}

fn pulled(drawn: [Stroke], proposal: [Stroke], pull: Pull) -> List<Stroke> {
  claim is_within(pull * nudge_per_notch, result, drawn)
  claim stays_on_paper(result, drawn)

  List.filled_by(drawn.size, s => {
    List.filled_by(drawn[s].size, p => {
      point = drawn[s][p]
      target = proposal.get(s)?.get(p) else point
      farthest_y = max(half_height, point.y.abs())
      Point {
        x: nudged(point.x, target.x, pull),
        y: nudged(point.y, target.y.clamp(-farthest_y, farthest_y), pull),
      }
    })
  })
}

fn nudged(from: Coordinate, to: Coordinate, pull: Pull) -> Coordinate {
  claim (result - from).abs() <= pull * nudge_per_notch
  claim min(from, to) <= result <= max(from, to)

  farthest = full_pull * nudge_per_notch
  from + (to - from).clamp(-farthest, farthest) * pull / full_pull
}
