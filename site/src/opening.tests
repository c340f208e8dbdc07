import ./reading { clear_score }

test "the opening has weak pairings as it's drawn, and none when it's pulled" {
  design = opening_design()
  expect design.readings(0).count(reading => reading.weaker() < clear_score) >= 2
  expect design.readings(9).all(reading => reading.weaker() >= clear_score)
}
