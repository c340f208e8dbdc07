// A design as it's kept in the browser. Only what was drawn is kept, and the corrections are worked
// out again, so a damaged or edited record can't break a rule.
import json { Json }
import ./correction { Pull }
import ./design { Design }
import ./ink { Point, Stroke }
import ./layout { Forms }
import ./nib { Nib }
import ./pairing { Shape, pair_up }
import ./tile { Tile }
import ./words { Words, spelling }

// Each stroke is a list of numbers, in which x and y alternate.
pub type PackedInk = List<List<i16>>

pub data SavedTile is Json {
  shape: Shape,
  upright_forms: List<Int>,
  turned_forms: List<Int>,
  drawn: PackedInk,
}

pub data Saved is Json { upright: Text, turned: Text, tiles: List<SavedTile>, pull: Pull, nib: Nib }

pub fn Saved.new(design: Design, pull: Pull, nib: Nib) -> Saved {
  tiles = design.tiles.map(tile => {
    forms = tile.layout().forms()
    SavedTile {
      shape: tile.pairing.shape(),
      upright_forms: forms.upright,
      turned_forms: forms.turned,
      drawn: pack(tile.drawn()),
    }
  })

  Saved {
    upright: spelling(design.words.upright),
    turned: spelling(design.words.turned),
    tiles,
    pull,
    nib,
  }
}

pub fn Saved.title(self) -> Text {
  if @upright == @turned { @upright } else { "{@upright} / {@turned}" }
}

// This is none if the words can't be paired, or the tiles aren't theirs.
pub fn Saved.design(self) -> Design? {
  words = Words.parse(@upright, @turned) catch _ { return none }
  shapes = @tiles.map(tile => tile.shape)
  pairings = pair_up(words, shapes)
  if pairings.map(pairing => pairing.shape()) != shapes { return none }

  tiles = List.filled_by(pairings.size, i => {
    forms = Forms { upright: @tiles[i].upright_forms, turned: @tiles[i].turned_forms }
    Frozen.of(Tile(pairings[i], forms, drawn: unpack(@tiles[i].drawn)))
  })

  Design(words, shapes, spare: tiles)
}

pub fn pack(strokes: [Stroke]) -> PackedInk {
  strokes.map(stroke => stroke.flat_map(point => [narrowed(point.x), narrowed(point.y)]))
}

// Nothing that's drawn on the sheet comes near the limits of an i16.
fn narrowed(coordinate: Int) -> i16 { i16(coordinate.clamp(-32_768, 32_767)) }

pub fn unpack(packed: PackedInk) -> List<Stroke> {
  packed.filter(numbers => numbers.size >= 2).map(numbers => {
    List.filled_by(numbers.size / 2, i => Point { x: numbers[2 * i], y: numbers[2 * i + 1] })
  })
}
