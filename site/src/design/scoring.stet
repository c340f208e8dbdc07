// How each tile reads, and what the slider can do to that.
part of design

// How each tile reads, counting a stroke that's still being drawn.
pub fn Design.readings(self, pull: Pull, wet: [Point] = []) -> List<Reading> {
  claim @is_read_by(result)
  claim every i, tile in @tiles {
    result[i] == tile.reading(pull, @share_of(i, cut(wet, @edges())))
  }

  claim if wet.is_empty() {
    every i, tile in @tiles { result[i] == tile.corrections.at(pull).reading }
  }

  pieces = cut(wet, @edges())
  List.filled_by(@tiles.size, i => @tiles[i].reading(pull, @share_of(i, pieces)))
}

pub spec fn Design.is_read_by(self, readings: [Reading]) -> Bool {
  readings.size == @tiles.size and every i, tile in @tiles { readings[i].is_of(tile.layout()) }
}

// Moving the slider up changes the ink that's shown only where the weaker score that's shown rises,
// and a letter that's shown as clear stays so.
pub proof fn changes_only_for_the_better(design: Design, less: Pull, more: Pull, tile: Int) {
  require less <= more and 0 <= tile < design.tiles.size
  claim if design.readings(less) returns before and design.readings(more) returns after {
    if design.strokes_of(tile, less) returns was and design.strokes_of(tile, more) returns now {
      after[tile].weaker() > before[tile].weaker() or (after[tile] == before[tile] and now == was)
    }
  }

  claim if design.readings(less) returns before and design.readings(more) returns after {
    stays_clear(after[tile], before[tile])
  }

  more_pull_is_never_worse(design.tiles[tile].corrections, less, more)
}
