// The design that a first visit shows. It's in a clumsy hand, so that the slider has work to do.
import ./design { Design }
import ./layout { Forms }
import ./notation { parse_strokes }
import ./pairing { pair_up }
import ./tile { Tile }
import ./words { Words }

const away_home = Words { upright: [:a, :w, :a, :y], turned: [:h, :o, :m, :e] }

// Each pairing has the form of its upright letter, and its strokes.
const handwriting: List<(Int, Text)> = [
  (0, "M -22,96 C 4,128 48,116 42,64 L 30,8 M 38,66 C 6,74 -44,58 -42,32 C -38,4 6,4 34,40"),
  (1, "M -44,88 L -58,40 C -62,4 -22,8 -2,44 M 10,92 L -2,44 C -6,2 44,6 58,52 L 66,112"),
  (1, "M 40,74 C 18,96 -26,88 -30,42 C -30,-18 14,-22 34,20 M 44,88 L 30,-10"),
  (1, "M -20,112 L -34,52 C -38,8 4,14 34,52 M 46,108 L 26,4 C 18,-44 -4,-48 -24,-30"),
]

pub fn opening_design() -> Design {
  pairings = pair_up(away_home, [])
  tiles = List.filled_by(pairings.size, i => {
    (form, notation) = handwriting[i]
    Frozen.of(Tile(pairings[i], Forms { upright: [form] }, drawn: parse_strokes(notation)))
  })

  Design.of_tiles(away_home, tiles)
}
