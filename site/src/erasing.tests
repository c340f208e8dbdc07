import ./ink { Stroke, at }

test "the eraser finds a stroke between its points, however far apart they are" {
  stroke: Stroke = [at(-3000, -400), at(3000, 400)]
  expect is_rubbed(stroke, [at(1500, 300)]) and not is_rubbed(stroke, [at(1500, 320)])
  expect not is_rubbed(stroke, [at(3150, 420)])
}
