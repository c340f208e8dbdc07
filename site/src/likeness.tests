import ./notation { parse_strokes }

fn between(ink: Str, skeleton: Str) -> Int {
  apart = mismatch(samples(parse_strokes(ink)), samples(parse_strokes(skeleton)))
  apart.round().to_int_clamped()
}

test "the direction and the order of strokes don't matter" {
  expect between("M 60,0 L 0,0 M 0,0 L 0,90", "M 0,90 L 0,0 M 0,0 L 60,0") == 0
}

test "parallel lines are as far apart as the space between them, up to a limit" {
  expect between("M 0,0 L 0,90", "M 15,0 L 15,90") == 150
  expect between("M 0,0 L 0,90", "M 200,0 L 200,90") == 480
  expect between("", "M 0,0 L 0,90") == 480
}

test "a line is no match for one that crosses it" {
  expect between("M -10,0 L 10,0", "M 0,-10 L 0,10") > 280
}

test "a missing stroke costs more than a stray one" {
  (stem, stem_and_foot) = ("M 0,90 L 0,0", "M 0,90 L 0,0 M 0,0 L 60,0")
  expect between(stem, stem_and_foot) > between(stem_and_foot, stem)
}

test "a long scribble has no more samples than a page can afford" {
  scribble = parse_strokes("M 0,0 " + "L 70,100 L 0,0 ".repeat(200))
  expect samples(scribble).size <= 121
}

test "any ink has a mismatch within the limit" (ink: List<Stroke>, skeleton: List<Stroke>) {
  expect 0.0 <= mismatch(samples(ink), samples(skeleton)) <= 480.001
}
