// A whole ambigram: two words, and a row of tiles that's centered on the origin.
import ./correction { Pull, more_pull_is_never_worse, stays_clear }
import ./cutting { Piece, cut, tile_at }
import ./erasing { is_rubbed }
import ./ink { Point, Side, Stroke, is_shifted, seen_from, shifted }
import ./joining { Place, WholeStroke, positions_in, whole_strokes }
import ./keeping { kept_tiles }
import ./layout { Forms }
import ./pairing { Pairing, Shape, pair_up, spell }
import ./planner { best_layout }
import ./reading { Reading }
import ./swapping { is_swapped, swapped }
import ./tile { Tile }
import ./trimming { Sweep, trimmed }
import ./words { Words }

part design/row, design/scoring, design/drawing, design/reshaping, design/holding

// The tiles are frozen so that the versions which Undo keeps can share them.
pub type Design { pub readonly words: Words, pub readonly tiles: List<Frozen<Tile>> }
  claim spell(@tiles.map(tile => tile.pairing), @words)

pub fn Design.new(words: Words, shapes: [Shape]) -> Design {
  claim result.words == words

  Design { words, tiles: pair_up(words, shapes).map(pairing => blank_tile(pairing)) }
}

pub fn Design.of_tiles(words: Words, take tiles: List<Frozen<Tile>>) -> Design {
  proved require spell(tiles.map(tile => tile.pairing), words)

  Design { words, tiles }
}

// Changing a word or a pairing doesn't throw away the rest of the work.
pub fn Design.paired_anew(self, words: Words, shapes: [Shape]) -> Design {
  claim result.words == words
  claim every tile in result.tiles { tile.corrections.drawn().is_empty() or @tiles.has(tile) }

  pairings = pair_up(words, shapes)
  kept = kept_tiles(@tiles, pairings)
  Design { words, tiles: List.filled_by(pairings.size, i => kept[i] else blank_tile(pairings[i])) }
}

// Two tiles can be alike, so each has to be there as often as it was.
pub fn Design.has_all_ink_of(self, other: Design) -> Bool {
  other.tiles.all(tile => {
    tile.is_blank() or @tiles.count(it => it == tile) >= other.tiles.count(it => it == tile)
  })
}

fn blank_tile(pairing: Pairing) -> Frozen<Tile> {
  Frozen.of(Tile(pairing, best_layout(pairing).forms()))
}

pub fn Design.shapes(self) -> List<Shape> { @tiles.map(tile => tile.pairing.shape()) }
pub fn Design.is_blank(self) -> Bool { @tiles.all(tile => tile.is_blank()) }

fn Design.put(edit self, at: Int, take tile: Tile) {
  require 0 <= at < @tiles.size
  proved require tile.pairing == @tiles[at].pairing

  @tiles[at] = Frozen.of(tile)
}

pub fn Design.clear(edit self, tile: Int) { @put(tile, @tiles[tile].with_ink([])) }
pub fn Design.sketch(edit self, tile: Int) { @put(tile, @tiles[tile].sketched()) }

pub fn Design.choose_forms(edit self, tile: Int, forms: Forms) {
  @put(tile, @tiles[tile].with_forms(forms))
}

pub fn Design.clear_all(edit self) {
  for i in 0..@tiles.size { @clear(i) }
}

// Sketches the tiles that are blank, and never touches anyone's own strokes.
pub fn Design.sketch_the_rest(edit self) {
  claim @tiles.size == (old @tiles).size
  claim every i, tile in old @tiles { tile.corrections.drawn().is_empty() or @tiles[i] == tile }

  for i in 0..@tiles.size {
    if @tiles[i].is_blank() { @sketch(i) }
  }
}
