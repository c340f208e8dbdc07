import ./ink { shifted }
import ./layout { layout_of }
import ./notation { parse_strokes }

test "a stem that misses the guides is drawn onto them" {
  // An n and a turned u both have a stem at -320.
  layout = layout_of("n", "u")
  stem = shifted(parse_strokes("M 0,100 L 0,0"), -460)
  expect compromise(layout, stem)[0].all(point => (point.x + 320).abs() < 60)
}

test "ink that's far from both guides is left alone" {
  stray = parse_strokes("M -20,200 L 20,200")
  expect compromise(layout_of("n", "u"), stray)[0].all(point => point.y == -1500)
}

test "an end that's joined to the next pairing stays put, while the rest moves" {
  layout = layout_of("n", "u")
  expect layout.half_width == 480
  stroke = parse_strokes("M -48,0 L -45,100")[0]
  moved = compromise(layout, [stroke])[0]
  expect moved[0] == stroke[0]
  expect moved[moved.size - 1].x > -400
}
