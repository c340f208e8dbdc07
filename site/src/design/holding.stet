// Holding a tile by hand, so that the slider leaves it alone.
part of design

pub fn Design.hold(edit self, tile: Int, pull: Pull) {
  require 0 <= tile < @tiles.size
  claim @tiles[tile].is_held == not (old self).tiles[tile].shown(pull).is_empty()

  // Holding moves no ink and changes no score.
  claim @tiles.size == (old @tiles).size
  claim every i, was in old @tiles {
    (i == tile or @tiles[i] == was)
      and @tiles[i].layout() == was.layout()
      and @tiles[i].corrections.at(pull) == was.corrections.at(pull)
  }

  @put(tile, @tiles[tile].holding(@tiles[tile].shown(pull)))
}

pub fn Design.release(edit self, tile: Int) { @put(tile, @tiles[tile].released()) }

pub proof fn the_slider_leaves_held_ink_alone(design: Design, one: Pull, other: Pull, tile: Int) {
  require 0 <= tile < design.tiles.size and design.tiles[tile].is_held
  claim if design.strokes_of(tile, one) returns was and design.strokes_of(tile, other) returns now {
    now == was
  }

  claim if design.readings(one) returns before and design.readings(other) returns after {
    after[tile] == before[tile]
  }
}
