// Where each tile lies in the row, and so where its ink and its guides lie on the sheet.
part of design

pub fn Design.half_width(self) -> Int { @tiles.sum(tile => tile.layout().half_width) }

pub fn Design.center(self, tile: Int) -> Int {
  require 0 <= tile < @tiles.size

  // The row is centered on the origin, so the tiles to its right and its left make up the
  // difference.
  spec to_left = @tiles[..tile].sum(other => other.corrections.layout.half_width)
  spec to_right = @tiles[tile + 1..].sum(other => other.corrections.layout.half_width)
  claim result == to_left - to_right

  @left_edge(tile) + @tiles[tile].layout().half_width
}

fn Design.left_edge(self, tile: Int) -> Int {
  2 * @tiles[..tile].sum(before => before.layout().half_width) - @half_width()
}

// Where each tile meets the next.
pub fn Design.edges(self) -> List<Int> {
  claim result.size == @tiles.size - 1
  claim every i, edge in result { edge == @center(i) + @tiles[i].corrections.layout.half_width }

  List.filled_by(@tiles.size - 1, i => @left_edge(i + 1))
}

pub fn Design.tile_at(self, point: Point) -> Int { tile_at(point, @edges()) }

// Ink in the margin belongs to the outer tile, so it lies among other letters if the words grow.
pub fn Design.is_out_of_place(self, tile: Int) -> Bool {
  require 0 <= tile < @tiles.size
  claim result == not @lies_between_neighbors(tile)

  (drawn, center) = (@tiles[tile].drawn(), @center(tile))
  left = if tile > 0 { @center(tile - 1) - center } else { Int.min_value() }
  right = if tile + 1 < @tiles.size { @center(tile + 1) - center } else { Int.max_value() }
  drawn.any(stroke => stroke.any(point => not left < point.x < right))
}

// All of a tile's ink, as it was drawn, is short of the middles of the tiles beside it.
pub spec fn Design.lies_between_neighbors(self, tile: Int) -> Bool {
  every stroke in @tiles[tile].corrections.drawn() {
    every point in stroke {
      (tile == 0 or @center(tile) + point.x > @center(tile - 1))
        and (tile == @tiles.size - 1 or @center(tile) + point.x < @center(tile + 1))
    }
  }
}

// All the ink on the sheet, with the corrections that this much pull brings.
pub fn Design.strokes(self, pull: Pull) -> List<Stroke> {
  claim result == range_list(0, @tiles.size).flat_map(tile => @strokes_of(tile, pull))

  List.filled_by(@tiles.size, i => @strokes_of(i, pull)).flatten()
}

pub fn Design.strokes_of(self, tile: Int, pull: Pull) -> List<Stroke> {
  require 0 <= tile < @tiles.size
  claim is_shifted(result, @tiles[tile].corrections.at(pull).strokes, @center(tile))

  shifted(@tiles[tile].corrections.at(pull).strokes, @center(tile))
}

// The same ink, with each piece of joined-up writing put together with the rest.
pub fn Design.whole_strokes(self, pull: Pull) -> List<WholeStroke> {
  whole_strokes(List.filled_by(@tiles.size, i => @strokes_of(i, pull)), @edges())
}

// One word's skeletons, where they lie on the upright sheet.
pub fn Design.guide(self, side: Side) -> List<Stroke> {
  List
    .filled_by(
      @tiles.size,
      i => shifted(seen_from(side, @tiles[i].layout().guide(side)), @center(i)),
    )
    .flatten()
}
