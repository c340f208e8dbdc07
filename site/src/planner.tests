import ./pairing { pair_up }

fn plans(first: Str, second: Str) -> List<Text> {
  words = Words.parse(first, second)
  plans_for(words).map(shapes => pair_up(words, shapes).map(pairing => pairing.name()).join(", "))
}

test "letters that already fit are paired one to one" {
  expect plans("swims", "")[0] == "s and s, w and m, i and i, m and w, s and s"
}

test "a wide letter is set against two narrow ones" {
  expect plans("swim", "winis")[0] == "s and s, w and ni, i and i, m and w"
}

test "there are up to four plans, all different" {
  expect plans("up", "down") == ["u and wn, p and do"]
  expect plans("cat", "dog").size == 3
  expect Set.of(plans("dream", "awake")).size == 4
}

test "the forms that fit each other are chosen over the plainest" {
  // A round y is a turned h, and a pointed one isn't.
  layout = best_layout(Pairing { upright: [:y], turned: [:h] })
  expect forms_of(:y)[layout.upright[0].form].name == "round"
}
