// What the pen and the eraser do to a design.
part of design

pub fn Design.draw(edit self, stroke: [Point]) {
  // Each tile keeps its place and its ink, and gains its pieces of the stroke.
  spec before = old self
  claim @words == before.words and @tiles.size == before.tiles.size
  claim every i, tile in @tiles {
    tile.layout() == before.tiles[i].layout()
      and tile.drawn() == before.tiles[i].drawn() + before.share_of(i, cut(stroke, before.edges()))
  }

  // Every point that the pen went through is kept by a tile, in the place where it was drawn.
  claim every point in stroke {
    any i, tile in @tiles { has_point(tile.drawn(), point.x - before.center(i), point.y) }
  }

  pieces = cut(stroke, @edges())
  shares = List.filled_by(@tiles.size, i => @share_of(i, pieces))
  for i, added in shares {
    invariant every t, tile in @tiles {
      tile.layout() == before.tiles[t].layout()
        and tile.drawn()
          == if t < i { before.tiles[t].drawn() + shares[t] } else { before.tiles[t].drawn() }
    }

    if not added.is_empty() { @put(i, @tiles[i].with_ink(@tiles[i].drawn() + added)) }
  }

  prove every piece in pieces { 0 <= piece.tile < @tiles.size }
  prove every piece in pieces {
    every point in piece.stroke {
      has_point(shares[piece.tile], point.x - before.center(piece.tile), point.y)
    }
  }

  prove every piece in pieces {
    every point in piece.stroke {
      has_point(@tiles[piece.tile].drawn(), point.x - before.center(piece.tile), point.y)
    }
  }
}

spec fn has_point(strokes: [Stroke], x: Int, y: Int) -> Bool {
  any stroke in strokes {
    any point in stroke { point.x == x and point.y == y }
  }
}

fn Design.share_of(self, tile: Int, pieces: [Piece]) -> List<Stroke> {
  require 0 <= tile < @tiles.size
  spec own = pieces.filter(piece => piece.tile == tile).map(piece => piece.stroke)
  claim is_shifted(own, result, @center(tile))
  claim every piece in pieces {
    if piece.tile == tile {
      every point in piece.stroke { has_point(result, point.x - @center(tile), point.y) }
    }
  }

  shifted(pieces.filter(piece => piece.tile == tile).map(piece => piece.stroke), -@center(tile))
}

// The eraser goes by where strokes are shown, which a correction may have changed.
pub fn Design.erase(edit self, eraser_path: [Point], pull: Pull) {
  for i in 0..@tiles.size {
    var kept = List<Stroke>()
    for s, shown in @strokes_of(i, pull) {
      if not is_rubbed(shown, eraser_path) { kept.push(copy @tiles[i].drawn()[s]) }
    }

    if kept.size < @tiles[i].drawn().size { @put(i, @tiles[i].with_ink(kept)) }
  }
}
