// A whole ambigram: two words, and a row of tiles that's centered on the origin.
import ./correction { Pull, more_pull_is_never_worse, stays_clear }
import ./cutting { Piece, cut, tile_at }
import ./ink { Point, Side, Stroke, eraser_radius, is_shifted, lines, seen_from, shifted }
import ./joining { Place, WholeStroke, whole_strokes }
import ./keeping { kept_tiles }
import ./layout { Forms }
import ./pairing { Pairing, Shape, pair_up, spell }
import ./planner { best_layout }
import ./reading { Reading }
import ./tile { Tile }
import ./trimming { Sweep, trimmed }
import ./words { Words }

// The tiles are frozen so that the versions which Undo keeps can share them.
pub type Design { pub readonly words: Words, pub readonly tiles: List<Frozen<Tile>> }
  claim spell(@tiles.map(tile => tile.pairing), @words)

pub fn Design.new(words: Words, shapes: [Shape]) -> Design {
  claim result.words == words

  Design { words, tiles: pair_up(words, shapes).map(pairing => blank_tile(pairing)) }
}

pub fn Design.of_tiles(words: Words, take tiles: List<Frozen<Tile>>) -> Design {
  proved require spell(tiles.map(tile => tile.pairing), words)

  Design { words, tiles }
}

// Changing a word or a pairing doesn't throw away the rest of the work.
pub fn Design.paired_anew(self, words: Words, shapes: [Shape]) -> Design {
  claim result.words == words
  claim every tile in result.tiles { tile.corrections.drawn().is_empty() or @tiles.has(tile) }

  pairings = pair_up(words, shapes)
  kept = kept_tiles(@tiles, pairings)
  Design { words, tiles: List.filled_by(pairings.size, i => kept[i] else blank_tile(pairings[i])) }
}

// Two tiles can be alike, so each has to be there as often as it was.
pub fn Design.has_all_ink_of(self, other: Design) -> Bool {
  other.tiles.all(tile => {
    tile.is_blank() or @tiles.count(it => it == tile) >= other.tiles.count(it => it == tile)
  })
}

fn blank_tile(pairing: Pairing) -> Frozen<Tile> {
  Frozen.of(Tile(pairing, best_layout(pairing).forms()))
}

pub fn Design.shapes(self) -> List<Shape> { @tiles.map(tile => tile.pairing.shape()) }
pub fn Design.is_blank(self) -> Bool { @tiles.all(tile => tile.is_blank()) }
pub fn Design.half_width(self) -> Int { @tiles.sum(tile => tile.layout().half_width) }

pub fn Design.center(self, tile: Int) -> Int {
  require 0 <= tile < @tiles.size

  // The row is centered on the origin, so the tiles to its right and its left make up the
  // difference.
  spec to_left = @tiles[..tile].sum(other => other.corrections.layout.half_width)
  spec to_right = @tiles[tile + 1..].sum(other => other.corrections.layout.half_width)
  claim result == to_left - to_right

  @left_edge(tile) + @tiles[tile].layout().half_width
}

fn Design.left_edge(self, tile: Int) -> Int {
  2 * @tiles[..tile].sum(before => before.layout().half_width) - @half_width()
}

// Where each tile meets the next.
pub fn Design.edges(self) -> List<Int> {
  claim result.size == @tiles.size - 1
  claim every i, edge in result { edge == @center(i) + @tiles[i].corrections.layout.half_width }

  List.filled_by(@tiles.size - 1, i => @left_edge(i + 1))
}

pub fn Design.tile_at(self, point: Point) -> Int { tile_at(point, @edges()) }

// Ink in the margin belongs to the outer tile, so it lies among other letters if the words grow.
pub fn Design.is_out_of_place(self, tile: Int) -> Bool {
  require 0 <= tile < @tiles.size
  claim result == not @lies_between_neighbors(tile)

  (drawn, center) = (@tiles[tile].drawn(), @center(tile))
  left = if tile > 0 { @center(tile - 1) - center } else { Int.min_value() }
  right = if tile + 1 < @tiles.size { @center(tile + 1) - center } else { Int.max_value() }
  drawn.any(stroke => stroke.any(point => not left < point.x < right))
}

// All of a tile's ink, as it was drawn, is short of the middles of the tiles beside it.
pub spec fn Design.lies_between_neighbors(self, tile: Int) -> Bool {
  every stroke in @tiles[tile].corrections.drawn() {
    every point in stroke {
      (tile == 0 or @center(tile) + point.x > @center(tile - 1))
        and (tile == @tiles.size - 1 or @center(tile) + point.x < @center(tile + 1))
    }
  }
}

// All the ink on the sheet, with the corrections that this much pull brings.
pub fn Design.strokes(self, pull: Pull) -> List<Stroke> {
  claim result == range_list(0, @tiles.size).flat_map(tile => @strokes_of(tile, pull))

  List.filled_by(@tiles.size, i => @strokes_of(i, pull)).flatten()
}

pub fn Design.strokes_of(self, tile: Int, pull: Pull) -> List<Stroke> {
  require 0 <= tile < @tiles.size
  claim is_shifted(result, @tiles[tile].corrections.at(pull).strokes, @center(tile))

  shifted(@tiles[tile].corrections.at(pull).strokes, @center(tile))
}

// The same ink, with each piece of joined-up writing put together with the rest.
pub fn Design.whole_strokes(self, pull: Pull) -> List<WholeStroke> {
  whole_strokes(List.filled_by(@tiles.size, i => @strokes_of(i, pull)), @edges())
}

// One word's skeletons, where they lie on the upright sheet.
pub fn Design.guide(self, side: Side) -> List<Stroke> {
  List
    .filled_by(
      @tiles.size,
      i => shifted(seen_from(side, @tiles[i].layout().guide(side)), @center(i)),
    )
    .flatten()
}

// How each tile reads, counting a stroke that's still being drawn.
pub fn Design.readings(self, pull: Pull, wet: [Point] = []) -> List<Reading> {
  claim @is_read_by(result)
  claim every i, tile in @tiles {
    result[i] == tile.reading(pull, @share_of(i, cut(wet, @edges())))
  }

  claim if wet.is_empty() {
    every i, tile in @tiles { result[i] == tile.corrections.at(pull).reading }
  }

  pieces = cut(wet, @edges())
  List.filled_by(@tiles.size, i => @tiles[i].reading(pull, @share_of(i, pieces)))
}

pub spec fn Design.is_read_by(self, readings: [Reading]) -> Bool {
  readings.size == @tiles.size and every i, tile in @tiles { readings[i].is_of(tile.layout()) }
}

// Moving the slider up changes the ink that's shown only where the weaker score that's shown rises,
// and a letter that's shown as clear stays so.
pub proof fn changes_only_for_the_better(design: Design, less: Pull, more: Pull, tile: Int) {
  require less <= more and 0 <= tile < design.tiles.size
  claim if design.readings(less) returns before and design.readings(more) returns after {
    if design.strokes_of(tile, less) returns was and design.strokes_of(tile, more) returns now {
      after[tile].weaker() > before[tile].weaker() or (after[tile] == before[tile] and now == was)
    }
  }

  claim if design.readings(less) returns before and design.readings(more) returns after {
    stays_clear(after[tile], before[tile])
  }

  more_pull_is_never_worse(design.tiles[tile].corrections, less, more)
}

pub proof fn the_slider_leaves_held_ink_alone(design: Design, one: Pull, other: Pull, tile: Int) {
  require 0 <= tile < design.tiles.size and design.tiles[tile].is_held
  claim if design.strokes_of(tile, one) returns was and design.strokes_of(tile, other) returns now {
    now == was
  }

  claim if design.readings(one) returns before and design.readings(other) returns after {
    after[tile] == before[tile]
  }
}

fn Design.share_of(self, tile: Int, pieces: [Piece]) -> List<Stroke> {
  require 0 <= tile < @tiles.size
  spec own = pieces.filter(piece => piece.tile == tile).map(piece => piece.stroke)
  claim is_shifted(own, result, @center(tile))
  claim every piece in pieces {
    if piece.tile == tile {
      every point in piece.stroke { has_point(result, point.x - @center(tile), point.y) }
    }
  }

  shifted(pieces.filter(piece => piece.tile == tile).map(piece => piece.stroke), -@center(tile))
}

fn Design.put(edit self, at: Int, take tile: Tile) {
  require 0 <= at < @tiles.size
  proved require tile.pairing == @tiles[at].pairing

  @tiles[at] = Frozen.of(tile)
}

pub fn Design.draw(edit self, stroke: [Point]) {
  // Each tile keeps its place and its ink, and gains its pieces of the stroke.
  spec before = old self
  claim @words == before.words and @tiles.size == before.tiles.size
  claim every i, tile in @tiles {
    tile.layout() == before.tiles[i].layout()
      and tile.drawn() == before.tiles[i].drawn() + before.share_of(i, cut(stroke, before.edges()))
  }

  // Every point that the pen went through is kept by a tile, in the place where it was drawn.
  claim every point in stroke {
    any i, tile in @tiles { has_point(tile.drawn(), point.x - before.center(i), point.y) }
  }

  pieces = cut(stroke, @edges())
  shares = List.filled_by(@tiles.size, i => @share_of(i, pieces))
  for i, added in shares {
    invariant every t, tile in @tiles {
      tile.layout() == before.tiles[t].layout()
        and tile.drawn()
          == if t < i { before.tiles[t].drawn() + shares[t] } else { before.tiles[t].drawn() }
    }

    if not added.is_empty() { @put(i, @tiles[i].with_ink(@tiles[i].drawn() + added)) }
  }

  prove every piece in pieces { 0 <= piece.tile < @tiles.size }
  prove every piece in pieces {
    every point in piece.stroke {
      has_point(shares[piece.tile], point.x - before.center(piece.tile), point.y)
    }
  }

  prove every piece in pieces {
    every point in piece.stroke {
      has_point(@tiles[piece.tile].drawn(), point.x - before.center(piece.tile), point.y)
    }
  }
}

spec fn has_point(strokes: [Stroke], x: Int, y: Int) -> Bool {
  any stroke in strokes {
    any point in stroke { point.x == x and point.y == y }
  }
}

pub fn is_rubbed(stroke: [Point], eraser_path: [Point]) -> Bool {
  not eraser_path.is_empty() and lines(stroke).any(((from, to)) => {
    eraser_path.any(eraser => eraser.distance_to_line(from, to) <= eraser_radius)
  })
}

// The eraser goes by where strokes are shown, which a correction may have changed.
pub fn Design.erase(edit self, eraser_path: [Point], pull: Pull) {
  for i in 0..@tiles.size {
    var kept = List<Stroke>()
    for s, shown in @strokes_of(i, pull) {
      if not is_rubbed(shown, eraser_path) { kept.push(copy @tiles[i].drawn()[s]) }
    }

    if kept.size < @tiles[i].drawn().size { @put(i, @tiles[i].with_ink(kept)) }
  }
}

// Puts a stroke in place of the pieces at these places, and shares it out as if it were drawn
// there.
pub fn Design.redraw(edit self, places: [Place], stroke: [Point], pull: Pull) {
  spec before = old self
  claim @holds_just_what_changed(before, pull)

  // Each tile shows its other strokes just as it did, its pieces of the new one, and nothing else.
  claim every i, tile in @tiles {
    is_swapped(
      tile.shown(pull),
      before.tiles[i].shown(pull),
      positions_in(i, places),
      before.share_of(i, cut(stroke, before.edges())),
    )
  }

  pieces = cut(stroke, @edges())
  inks = List.filled_by(@tiles.size, i => {
    swapped(@tiles[i].shown(pull), positions_in(i, places), @share_of(i, pieces))
  })

  @reshape(inks, pull)
}

fn positions_in(tile: Int, places: [Place]) -> List<Int> {
  places.filter(place => place.tile == tile).map(place => place.position)
}

spec fn is_swapped(after: [Stroke], before: [Stroke], taken: [Int], added: [Stroke]) -> Bool {
  is_permutation(after, left_of(before, taken) + added)
}

spec fn left_of(strokes: [Stroke], taken: [Int]) -> [Stroke] {
  last = strokes.last() else return []
  earlier = left_of(strokes[..strokes.size - 1], taken)
  if taken.has(strokes.size - 1) { earlier } else { earlier + [last] }
}

// New pieces take the old ones' positions, so a tile whose pieces are the same is just as it was.
fn swapped(strokes: [Stroke], taken: [Int], added: [Stroke]) -> List<Stroke> {
  claim is_swapped(result, strokes, taken, added)

  var ink = List<Stroke>(), used = 0
  for s, stroke in strokes {
    invariant 0 <= used <= added.size and is_swapped(ink, strokes[..s], taken, added[..used])

    if not taken.has(s) {
      ink.push(stroke)
    } else if used < added.size {
      ink.push(added[used])
      used += 1
    }
  }

  ink + added[used..]
}

// Rubs out the ink that the eraser's circle passes over, on its way from one point to another.
pub fn Design.trim(edit self, from: Point, to: Point, pull: Pull) {
  spec before = old self
  claim @holds_just_what_changed(before, pull)

  // Each tile shows just what the sweep leaves of the strokes that it showed.
  claim every i, tile in @tiles {
    tile.shown(pull) == before.left_after_trim(i, from, to, pull)
  }

  @reshape(List.filled_by(@tiles.size, i => @left_after_trim(i, from, to, pull)), pull)
}

fn Design.left_after_trim(self, tile: Int, from: Point, to: Point, pull: Pull) -> List<Stroke> {
  center = @center(tile)
  sweep = Sweep { from: Point { ..from, x: from.x - center }, to: Point { ..to, x: to.x - center } }
  @tiles[tile].shown(pull).flat_map(stroke => trimmed(stroke, sweep))
}

// Makes each tile show the ink that's given for it.
fn Design.reshape(edit self, inks: [List<Stroke>], pull: Pull) {
  require inks.size == @tiles.size
  claim @holds_just_what_changed(old self, pull)
  claim every i, tile in @tiles { tile.shown(pull) == inks[i] }

  for i, ink in inks {
    if ink != @tiles[i].shown(pull) { @put(i, @tiles[i].holding(ink)) }
  }
}

// A tile that shows the same ink is untouched. Any other is in the same place, and is held or
// blank.
pub spec fn Design.holds_just_what_changed(self, before: Design, pull: Pull) -> Bool {
  @words == before.words and @tiles.size == before.tiles.size and every i, tile in @tiles {
    if tile.shown(pull) == before.tiles[i].shown(pull) {
      tile == before.tiles[i]
    } else {
      tile.layout() == before.tiles[i].layout() and (tile.is_held or tile.shown(pull).is_empty())
    }
  }
}

pub fn Design.hold(edit self, tile: Int, pull: Pull) {
  require 0 <= tile < @tiles.size
  claim @tiles[tile].is_held == not (old self).tiles[tile].shown(pull).is_empty()

  // Holding moves no ink and changes no score.
  claim @tiles.size == (old @tiles).size
  claim every i, was in old @tiles {
    (i == tile or @tiles[i] == was)
      and @tiles[i].layout() == was.layout()
      and @tiles[i].corrections.at(pull) == was.corrections.at(pull)
  }

  @put(tile, @tiles[tile].holding(@tiles[tile].shown(pull)))
}

pub fn Design.release(edit self, tile: Int) { @put(tile, @tiles[tile].released()) }
pub fn Design.clear(edit self, tile: Int) { @put(tile, @tiles[tile].with_ink([])) }
pub fn Design.sketch(edit self, tile: Int) { @put(tile, @tiles[tile].sketched()) }

pub fn Design.choose_forms(edit self, tile: Int, forms: Forms) {
  @put(tile, @tiles[tile].with_forms(forms))
}

pub fn Design.clear_all(edit self) {
  for i in 0..@tiles.size { @clear(i) }
}

// Sketches the tiles that are blank, and never touches anyone's own strokes.
pub fn Design.sketch_the_rest(edit self) {
  claim @tiles.size == (old @tiles).size
  claim every i, tile in old @tiles { tile.corrections.drawn().is_empty() or @tiles[i] == tile }

  for i in 0..@tiles.size {
    if @tiles[i].is_blank() { @sketch(i) }
  }
}
