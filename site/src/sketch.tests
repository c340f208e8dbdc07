import ./layout { layout_of }
import ./notation { parse_strokes }
import ./reading { clear_score }

test "letters that are each other's half turn are sketched almost perfectly" {
  (upright, turned) = each(("n", "u"), ("b", "q"), ("d", "p"), ("s", "s"), ("a", "e"))
  expect sketch(layout_of(upright, turned)).score > 900
}

test "a sketch beats tracing either guide, where the two differ" {
  layout = layout_of("v", "n")
  for side in Side.all {
    traced = read_ink(layout, seen_from(side, layout.guide(side)))
    expect traced.weaker() < clear_score <= sketch(layout).score
  }
}

test "only the parts of a guide that have no ink near them are added" {
  stem = samples(parse_strokes("M 0,0 L 0,100"))
  [corner, dot] = parse_strokes("M 0,100 L 0,0 L 60,0 M 0,140") else panic("there are two strokes")
  expect uncovered_parts(dot, stem) == [dot]

  [foot] = uncovered_parts(corner, stem) else panic("only the foot is missing")
  expect foot.all(point => point.y > 300) and foot.last() == corner.last()
}
