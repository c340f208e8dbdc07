// What Move, Bend and Trim do to a design.
part of design

// Puts a stroke in place of the pieces at these places, and shares it out as if it were drawn
// there.
pub fn Design.redraw(edit self, places: [Place], stroke: [Point], pull: Pull) {
  spec before = old self
  claim @holds_just_what_changed(before, pull)

  // Each tile shows its other strokes just as it did, its pieces of the new one, and nothing else.
  claim every i, tile in @tiles {
    is_swapped(
      tile.shown(pull),
      before.tiles[i].shown(pull),
      positions_in(i, places),
      before.share_of(i, cut(stroke, before.edges())),
    )
  }

  pieces = cut(stroke, @edges())
  inks = List.filled_by(@tiles.size, i => {
    swapped(@tiles[i].shown(pull), positions_in(i, places), @share_of(i, pieces))
  })

  @reshape(inks, pull)
}

// Rubs out the ink that Trim's circle passes over, on its way from one point to another.
pub fn Design.trim(edit self, from: Point, to: Point, pull: Pull) {
  spec before = old self
  claim @holds_just_what_changed(before, pull)

  // Each tile shows just what the sweep leaves of the strokes that it showed.
  claim every i, tile in @tiles {
    tile.shown(pull) == before.left_after_trim(i, from, to, pull)
  }

  @reshape(List.filled_by(@tiles.size, i => @left_after_trim(i, from, to, pull)), pull)
}

fn Design.left_after_trim(self, tile: Int, from: Point, to: Point, pull: Pull) -> List<Stroke> {
  center = @center(tile)
  sweep = Sweep { from: Point { ..from, x: from.x - center }, to: Point { ..to, x: to.x - center } }
  @tiles[tile].shown(pull).flat_map(stroke => trimmed(stroke, sweep))
}

// Makes each tile show the ink that's given for it.
fn Design.reshape(edit self, inks: [List<Stroke>], pull: Pull) {
  require inks.size == @tiles.size
  claim @holds_just_what_changed(old self, pull)
  claim every i, tile in @tiles { tile.shown(pull) == inks[i] }

  for i, ink in inks {
    if ink != @tiles[i].shown(pull) { @put(i, @tiles[i].holding(ink)) }
  }
}

// A tile that shows the same ink is untouched. Any other is in the same place, and is held or
// blank.
pub spec fn Design.holds_just_what_changed(self, before: Design, pull: Pull) -> Bool {
  @words == before.words and @tiles.size == before.tiles.size and every i, tile in @tiles {
    if tile.shown(pull) == before.tiles[i].shown(pull) {
      tile == before.tiles[i]
    } else {
      tile.layout() == before.tiles[i].layout() and (tile.is_held or tile.shown(pull).is_empty())
    }
  }
}
