import ./words { Words }

// Lays out some letters against others, given in their reading order.
pub fn layout_of(upright: Str, turned: Str, forms: Forms = Forms {}) -> Layout {
  words = Words.parse(upright, turned) catch _ { panic("a test's letters can be paired") }
  Layout(Pairing { upright: words.upright, turned: words.turned }, forms)
}

test "two letters meet halfway in width" {
  // An n is 640 wide, and a v is 760.
  layout = layout_of("n", "v")
  expect layout.upright == [Slot { letter: :n, form: 0, center: 0, width: 700 }]
  expect layout.turned == [Slot { letter: :v, form: 0, center: 0, width: 700 }]
  expect layout.half_width == 510
}

test "a wide letter is squeezed only so far, and two stems spread out to meet it" {
  layout = layout_of("m", "il")
  expect layout.upright.map(slot => slot.width) == [840]
  expect layout.turned.map(slot => slot.center) == [-280, 280]
  expect layout.share(:turned, 0) == (-580, 0) and layout.share(:turned, 1) == (0, 580)
  expect layout.share(:upright, 0) == (-580, 580)
}

test "whatever forms are asked for, each guide lies in its share" (pairing: Pairing, forms: Forms) {
  layout = Layout(pairing, forms)
  for side in Side.all {
    for position, slot in layout.slots(side) {
      (left, right) = layout.share(side, position)
      expect slot.skeleton().flatten().all(point => left < point.x < right)
    }
  }
}
