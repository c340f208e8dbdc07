import ./ink { at, seen_from }
import ./outlines { Outline }

test "a downstroke is the nib's edge, swept from top to bottom" {
  expect outline([at(0, -500), at(0, 500)], :broad) == "M54 -542L54 458L-54 542L-54 -458Z"
}

test "a stroke that doubles back is two ribbons, wound the same way" {
  once = outline([at(0, -500), at(0, 500)], :broad)
  expect outline([at(0, -500), at(0, 500), at(0, -500)], :broad) == once + once
}

test "a dot leaves a diamond" {
  expect outline([at(0, 0)], :broad) == "M12 -96L96 12L-12 96L-96 -12Z"
}

expect centerline([[at(1, 2), at(3, 4)], [at(5, 6)]]) == "M1 2L1 2L3 4M5 6L5 6"

fn turns_with_its_stroke(stroke: Stroke, nib: Nib) -> Bool {
  turned = seen_from(:turned, [stroke])[0]
  Outline(outline(turned, nib)).is_half_turn_of(Outline(outline(stroke, nib)))
}

test "a stroke that runs along the nib's edge has the same outline either way up" {
  expect turns_with_its_stroke([at(0, 0), at(0, 100), at(9, 93)], :broad)
}

test "any stroke has the same outline either way up" (places: List<(i8, i8)>, nib: Nib) {
  expect turns_with_its_stroke(places.map(((x, y)) => at(x, y)), nib)
}
