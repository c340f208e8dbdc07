fn names(first: Str, second: Str, wishes: [Shape]) -> List<Text> {
  pair_up(Words.parse(first, second), wishes).map(pairing => pairing.name())
}

test "letters are paired from opposite ends" {
  expect names("cat", "dog", []) == ["c and g", "a and o", "t and d"]
}

test "two letters that stand against one keep their reading order" {
  expect names("up", "down", []) == ["u and wn", "p and do"]
  expect names("down", "up", []) == ["do and p", "wn and u"]
}

test "a wish is granted if the rest can still be paired" {
  expect names("mil", "wit", [:one_to_two, :two_to_one]) == ["m and it", "il and w"]
  expect names("to", "be", [:one_to_two, :one_to_two]) == ["t and e", "o and b"]
}

test "no wish loses, repeats or moves a letter" (words: Words, wishes: List<Shape>) {
  pairings = pair_up(words, wishes)
  expect pairings.flat_map(pairing => pairing.upright) == words.upright
  expect pairings.reversed().flat_map(pairing => pairing.turned) == words.turned
}
