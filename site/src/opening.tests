import ./reading { clear_score }

test "the opening has weak pairings as it's drawn, and none when it's pulled" {
  design = opening_design()
  expect design.readings(0).count(reading => reading.weaker() < clear_score) >= 2
  expect design.readings(9).all(reading => reading.weaker() >= clear_score)
}

test "the opening's scores at 90%" {
  readings = opening_design().readings(9)
  expect readings.map(it => it.score(:upright) / 10) == [99, 99, 99, 97]
  expect readings.reversed().map(it => it.score(:turned) / 10) == [97, 97, 96, 99]
}
