// `spell` takes pairings off the right, and `pair_up` takes them off the left.
part of pairing

spec fn first_comes_off(pairings: [Pairing]) -> Bool {
  first = pairings.first() else return false
  (upright, turned) = (upright_letters(pairings[1..]), turned_letters(pairings[1..]))
  upright_letters(pairings) == first.upright + upright
    and turned_letters(pairings) == turned + first.turned
    and upright.size <= 2 * turned.size
    and turned.size <= 2 * upright.size
}

proof fn take_first(pairings: [Pairing]) {
  require pairings.size > 0
  claim first_comes_off(pairings)

  if pairings.size > 1 { take_first(pairings[..pairings.size - 1]) }
}
