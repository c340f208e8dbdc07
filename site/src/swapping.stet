// Puts new pieces of ink in place of some of a tile's strokes.
import ./ink { Stroke }

// `after` has the strokes whose positions aren't `taken`, and the `added` ones, in any order.
pub spec fn is_swapped(after: [Stroke], before: [Stroke], taken: [Int], added: [Stroke]) -> Bool {
  is_permutation(after, left_of(before, taken) + added)
}

spec fn left_of(strokes: [Stroke], taken: [Int]) -> [Stroke] {
  last = strokes.last() else return []
  earlier = left_of(strokes[..strokes.size - 1], taken)
  if taken.has(strokes.size - 1) { earlier } else { earlier + [last] }
}

// New pieces take the old ones' positions, so a tile whose pieces are the same is just as it was.
pub fn swapped(strokes: [Stroke], taken: [Int], added: [Stroke]) -> List<Stroke> {
  claim is_swapped(result, strokes, taken, added)

  var ink = List<Stroke>(), used = 0
  for s, stroke in strokes {
    invariant 0 <= used <= added.size and is_swapped(ink, strokes[..s], taken, added[..used])

    if not taken.has(s) {
      ink.push(stroke)
    } else if used < added.size {
      ink.push(added[used])
      used += 1
    }
  }

  ink + added[used..]
}
