import ./ink { Point }

test "the notation's baseline is the foot of the band" {
  strokes = parse_strokes("M 0,0 L 8,0 M 3,100")
  expect strokes[0] == [Point { x: 0, y: 500 }, Point { x: 40, y: 500 }, Point { x: 80, y: 500 }]
  expect strokes[1] == [Point { x: 30, y: -500 }]
}

test "a curve passes through its middle and ends at its last point" {
  curve = parse_strokes("M 0,0 C 0,80 60,80 60,0")[0]
  expect curve.any(point => point.distance(Point { x: 300, y: -100 }) < 30.0)
  expect curve.last() == Point { x: 600, y: 500 }
}

test "every letter has forms with different names, each centered and inside the lines" {
  forms = forms_of(each(Letter.all))
  expect forms.size >= 2 and Set.of(forms.map(form => copy form.name)).size == forms.size
  for form in forms {
    points = form.strokes.flatten()
    expect points.all(point => point.x.abs() <= form.width / 2 + 1 and point.y.abs() <= 1100)
  }
}
