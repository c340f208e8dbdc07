import ./compromise { compromise }
import ./ink { at, map_points, seen_from, shifted }
import ./layout { Forms, layout_of }
import ./notation { parse_strokes }
import ./pairing { Pairing }

// An n that's too short, and floats above the baseline.
fn clumsy_n() -> List<Stroke> {
  parse_strokes("M -30,88 L -30,22 M -30,66 C -12,96 30,96 30,66 L 30,22")
}

fn weaker_scores(corrections: Corrections) -> List<Int> {
  List.filled_by(full_pull + 1, pull => corrections.at(pull).reading.weaker())
}

test "the compromise makes a clumsy letter read better both ways" {
  layout = layout_of("n", "u")
  corrections = Corrections(layout, clumsy_n(), compromise(layout, clumsy_n()))
  scores = weaker_scores(corrections)
  expect corrections.at(0).strokes == clumsy_n()
  expect scores.is_sorted() and scores[0] < scores[5] < scores[10] and scores[10] > 900
}

test "a proposal that helps only the stronger reading isn't kept" {
  // This is nearer to a v than to a turned n, and the proposal is a perfect v.
  layout = layout_of("v", "n")
  drawn = parse_strokes("M -35,100 L -12,20 L 0,0 L 12,20 L 35,100")
  proposal = drawn.map(stroke => stroke.map(point => {
    Point { x: point.x.clamp(-1, 1) * (500 - point.y) * 35 / 100, y: point.y }
  }))

  (before, after) = (read_ink(layout, drawn), read_ink(layout, proposal))
  expect after.score(:upright) > before.score(:upright) > before.score(:turned)
  expect Corrections(layout, drawn, proposal).at(full_pull).strokes == drawn
}

test "a proposal that reads just as well isn't kept" {
  layout = layout_of("n", "u")
  proposal = shifted(clumsy_n(), 100)
  expect read_ink(layout, proposal) == read_ink(layout, clumsy_n())
  expect Corrections(layout, clumsy_n(), proposal).at(full_pull).strokes == clumsy_n()
}

test "a proposal that overshoots is followed only while it helps" {
  layout = layout_of("z", "z")
  too_high = parse_strokes("M -32,115 L 32,115 L -32,15 L 32,15")
  too_low = parse_strokes("M -32,85 L 32,85 L -32,-15 L 32,-15")
  corrections = Corrections(layout, too_high, too_low)
  expect corrections.at(2).strokes[0][0] == Point { x: -320, y: -590 }
  expect corrections.at(full_pull).strokes[0][0] == Point { x: -320, y: -500 }
}

test "any ink can be corrected, and never for the worse" (drawn: List<Stroke>) {
  layout = layout_of("m", "on")
  expect weaker_scores(Corrections(layout, drawn, compromise(layout, drawn))).is_sorted()
}

test "a dot at the top of the paper isn't pushed off it by the letter below" {
  layout = layout_of("j", "y")
  short_j = map_points(layout.guide(:upright), point => at(point.x, point.y * 8 / 10))
  drawn: List<Stroke> = [[at(-300, -1190)]] + short_j
  corrected = Corrections(layout, drawn, compromise(layout, drawn)).at(full_pull).strokes
  expect corrected != drawn and corrected[0][0].y >= -1200
}

fn percents(corrections: Corrections, pull: Pull) -> List<Int> {
  Side.all.map(side => corrections.at(pull).reading.score(side) / 10)
}

test "a traced k stays clear, however hard it's pulled toward a c" {
  layout = layout_of("k", "c")
  traced = layout.guide(:upright)
  corrections = Corrections(layout, traced, compromise(layout, traced))
  expect percents(corrections, 0) == [100, 2] and percents(corrections, 5) == [76, 11]
  for pull in 6..=full_pull {
    expect percents(corrections, pull) == [76, 11] and corrections.at(pull) == corrections.at(5)
  }
}

test "whichever guide is traced, a letter that's clear stays so as the pull grows" (
  pairing: Pairing,
  forms: Forms,
  side: Side,
) {
  set_time_limit(120s)
  layout = Layout(pairing, forms)
  traced = seen_from(side, layout.guide(side))
  corrections = Corrections(layout, traced, compromise(layout, traced))
  for pull in 1..=full_pull {
    (before, after) = (corrections.at(pull - 1).reading, corrections.at(pull).reading)
    for i, letter in before.upright + before.turned {
      expect letter.score < 750 or (after.upright + after.turned)[i].score >= 750
    }
  }
}
