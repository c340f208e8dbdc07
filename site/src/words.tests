fn parsed(first: Str, second: Str) -> Text {
  words = Words.parse(first, second)
  "{spelling(words.upright)}/{spelling(words.turned)}"
}

expect spelling(Letter.all) == Letter.all.map(letter => Text(letter.name)).join("")
expect parsed("true", "false") == "true/false"
expect parsed(" Zoë ", "Mary Jo") == "zoe/maryjo"

test "one word alone is read both ways" {
  expect parsed("swims", " ") == "swims/swims"
  expect parsed("", "noon") == "noon/noon"
}

test "a word may be twice as long as the other, and no longer" {
  expect parsed("up", "down") == "up/down"
  expect parsed("up", "under") fails Mistake.too_uneven(2, 5)
  expect parsed("under", "up") fails Mistake.too_uneven(2, 5)
}

test "what can't be drawn is refused" {
  expect parsed("", "  ") fails Mistake.no_word
  expect parsed("r2d2", "robot") fails Mistake.not_a_letter('2')
  expect parsed("road", "straße") fails Mistake.not_a_letter('ß')
  expect parsed("abcdefghijkl", "") == "abcdefghijkl/abcdefghijkl"
  expect parsed("abcdefghijklm", "") fails Mistake.too_long
}

test "any text is either read or refused with advice" (first: Text, second: Text) {
  _ = Words.parse(first, second) catch mistake { expect mistake.advice().ends_with(".") }
}
