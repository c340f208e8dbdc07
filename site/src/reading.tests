import ./ink { shifted }
import ./layout { layout_of }

fn skeleton(letter: Letter) -> List<Stroke> { forms_of(letter)[0].strokes }

test "every form of every letter reads as that letter" {
  letter = each(Letter.all)
  for form in forms_of(letter) {
    reading = read_letter(letter, samples(form.strokes))
    expect reading.score >= 950 and reading.rival is none
  }
}

test "no letter's plainest form passes for another letter" {
  letter = each(Letter.all)
  for other in Letter.all {
    if other != letter {
      expect read_letter(other, samples(skeleton(letter))).is_weak()
    }
  }
}

test "a b is a q when it's turned, and not a p or a d" {
  expect read_ink(layout_of("b", "q"), skeleton(:b)).weaker() >= 950
  for mirrored in ["p", "d"] {
    reading = read_ink(layout_of("b", mirrored), skeleton(:b))
    expect reading.score(:upright) >= 950
    expect reading.turned[0].is_weak() and reading.turned[0].rival == :q
    expect reading.weaker() == reading.score(:turned)
  }
}

test "a letter reads as well a little to one side" {
  expect read_ink(layout_of("n", "u"), shifted(skeleton(:n), 120)).weaker() >= 950
}

test "each of two letters is read from its own share of the ink" {
  layout = layout_of("m", "on")
  only_the_n = seen_from(:turned, layout.turned[1].skeleton())
  reading = read_ink(layout, only_the_n)
  expect reading.turned.map(letter => letter.letter) == [:o, :n]
  expect reading.turned[0].score == 0 and reading.turned[1].score >= 950
  expect reading.score(:turned) == 0
}

test "no ink scores nothing, and looks like nothing else" {
  expect read_ink(layout_of("a", "e"), []).upright
    == [LetterReading { letter: :a, score: 0, has_ink: false }]
}

test "a weak letter never shows 75%" {
  expect LetterReading { letter: :a, score: 749 }.is_weak() and percent(749) == 74
  expect not LetterReading { letter: :a, score: 750 }.is_weak()
}
