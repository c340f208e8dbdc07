// A design as it's kept in the browser. Only what was drawn and held is kept, and the corrections
// are worked out again, so a damaged or edited record can't break a rule.
import json { Json }
import ./artwork { Artwork }
import ./correction { Pull }
import ./design { Design }
import ./ink { Point, Stroke, can_be_saved, narrowed }
import ./layout { Forms }
import ./nib { Nib }
import ./pairing { Shape, pair_up }
import ./tile { Tile }
import ./words { Words, spelling, spells }

// Each stroke is a list of numbers, in which x and y alternate.
pub type PackedInk = List<List<i16>>

pub data SavedTile is Json {
  shape: Shape,
  upright_forms: List<Int>,
  turned_forms: List<Int>,
  drawn: PackedInk,
  is_held: Bool = false,
}

pub data Saved is Json { upright: Text, turned: Text, tiles: List<SavedTile>, pull: Pull, nib: Nib }

pub fn Saved.new(artwork: Artwork) -> Saved {
  claim result.is_record_of(artwork.design)
  claim result.pull == artwork.pull and result.nib == artwork.nib

  Artwork { design, pull, nib } = artwork
  tiles = design.tiles.map(tile => {
    forms = tile.layout().forms()
    SavedTile {
      shape: tile.pairing.shape(),
      upright_forms: forms.upright,
      turned_forms: forms.turned,
      drawn: pack(tile.drawn()),
      is_held: tile.is_held,
    }
  })

  Saved {
    upright: spelling(design.words.upright),
    turned: spelling(design.words.turned),
    tiles,
    pull,
    nib,
  }
}

spec fn Saved.is_record_of(self, design: Design) -> Bool {
  spells(@upright, design.words.upright)
    and spells(@turned, design.words.turned)
    and @tiles.size == design.tiles.size
    and every i, tile in design.tiles { @tiles[i].is_record_of(tile) }
}

spec fn SavedTile.is_record_of(self, tile: Tile) -> Bool {
  @shape == tile.pairing.shape()
    and @upright_forms == tile.layout().forms().upright
    and @turned_forms == tile.layout().forms().turned
    and packs(@drawn, tile.drawn())
    and @is_held == tile.is_held
}

// Any design that's saved opens as it was, with its slider and its nib.
pub fn opens_as_it_was_saved(artwork: Artwork) -> Bool {
  claim result

  record = json.try_decode<Saved>(json.encode(Saved(artwork))) else return false
  record.artwork() == artwork
}

// A design's card gives the file that the design itself does.
pub proof fn a_record_gives_the_same_file(artwork: Artwork) {
  claim if Saved(artwork) returns record {
    if record.artwork() returns found { found is some(same) and same.file() == artwork.file() }
  }
}

pub fn Saved.title(self) -> Text { words.title(@upright, @turned) }

pub const damage_notice = "That design is damaged, and can't be opened."

// Open and a card's Download both start here. The corrections are worked out again, so the ink can
// differ from the card's picture. This is none if the record is damaged.
pub fn Saved.artwork(self) -> Artwork? { Artwork { design: try @design(), pull: @pull, nib: @nib } }

// This is none if the words can't be paired, or the tiles aren't theirs.
pub fn Saved.design(self) -> Design? {
  words = try Words.from_spellings(@upright, @turned)
  shapes = @tiles.map(tile => tile.shape)
  pairings = pair_up(words, shapes)
  if pairings.map(pairing => pairing.shape()) != shapes { return none }

  tiles = List.filled_by(pairings.size, i => {
    forms = Forms { upright: @tiles[i].upright_forms, turned: @tiles[i].turned_forms }
    Frozen.of(Tile(pairings[i], forms, drawn: unpack(@tiles[i].drawn), is_held: @tiles[i].is_held))
  })

  Design.of_tiles(words, tiles)
}

spec fn packs(packed: PackedInk, strokes: [Stroke]) -> Bool {
  packed.size == strokes.size and every s, stroke in strokes { packs_stroke(packed[s], stroke) }
}

spec fn packs_stroke(numbers: [i16], stroke: [Point]) -> Bool {
  numbers.size == 2 * stroke.size
    and every p, point in stroke { numbers[2 * p] == point.x and numbers[2 * p + 1] == point.y }
}

pub fn pack(strokes: [Stroke]) -> PackedInk {
  claim if can_be_saved(strokes) { packs(result, strokes) }

  strokes.map(stroke => {
    List.filled_by(
      2 * stroke.size,
      i => narrowed(if i % 2 == 0 { stroke[i / 2].x } else { stroke[i / 2].y }),
    )
  })
}

pub fn unpack(packed: PackedInk) -> List<Stroke> {
  claim can_be_saved(result)
  claim every strokes: List<Stroke> {
    if can_be_saved(strokes) and packs(packed, strokes) { result == strokes }
  }

  packed.filter(numbers => numbers.size >= 2).map(numbers => {
    List.filled_by(numbers.size / 2, i => Point { x: numbers[2 * i], y: numbers[2 * i + 1] })
  })
}
