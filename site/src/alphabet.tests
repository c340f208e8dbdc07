test "every letter has forms with different names, each centered and inside the lines" {
  forms = forms_of(each(Letter.all))
  expect forms.size >= 2 and Set.of(forms.map(form => copy form.name)).size == forms.size
  for form in forms {
    points = form.strokes.flatten()
    expect points.all(point => point.x.abs() <= form.width / 2 + 1 and point.y.abs() <= 1100)
  }
}
