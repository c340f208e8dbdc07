// Shares a stroke out among the tiles that it runs through, for people who write joined up.
import ./ink { Point, Stroke }

part proofs/cutting

// A stroke that strays less than this into the next tile still belongs to its own. Any further
// would reach that tile's wide guide, which is painted to within about 95 of the edge.
const overshoot = 90

pub data Piece { tile: Int, stroke: Stroke }

// `edges` has the places where one tile meets the next, from left to right. The outer tiles go on
// forever. Two pieces that follow each other share a point, which is exactly on an edge.
pub fn cut(stroke: [Point], edges: [Int]) -> List<Piece> {
  // No point is lost, and no gap is left between pieces.
  claim is_with_crossings(points_of(result), stroke, edges)
  claim every point in stroke {
    any piece in result { piece.stroke.has(point) }
  }

  claim every piece in result {
    0 <= piece.tile <= edges.size and not piece.stroke.is_empty()
  }

  claim every i in 1..result.size { are_joined(result[i - 1], result[i], edges) }

  if stroke.is_empty() { return [] }
  anchor = stroke.first_where(point => is_well_inside(point, edges)) else stroke[stroke.size / 2]

  var pieces = List<Piece>()
  var current = Piece { tile: tile_at(anchor, edges), stroke: [] }
  for at, point in stroke {
    invariant is_with_crossings(points_of(pieces) + current.stroke, stroke[..at], edges)
    invariant every piece in pieces {
      0 <= piece.tile <= edges.size and not piece.stroke.is_empty()
    }

    invariant 0 <= current.tile <= edges.size and (at == 0 or not current.stroke.is_empty())
    invariant if pieces.last() is some(last) { are_joined(last, current, edges) }

    current.stroke.push(point)
    while is_well_inside(point, edges) and tile_at(point, edges) != current.tile {
      invariant is_with_crossings(points_of(pieces) + current.stroke, stroke[..at + 1], edges)

      invariant if pieces.last() is some(last) { are_joined(last, current, edges) }

      spec whole = current.stroke
      next = split_off(edit current, edges, tile_at(point, edges) > current.tile)
      proof crossings_add_up(
        points_of(pieces),
        whole,
        current.stroke + next.stroke,
        stroke[..at + 1],
        edges,
      )
      pieces.push(replace(edit current, next))
    }
  }

  pieces.push(current)
  proof no_point_is_lost(points_of(pieces), stroke, edges)
  pieces
}

spec fn points_of(pieces: [Piece]) -> [Point] { pieces.flat_map(piece => piece.stroke) }

// The path has every point of the stroke, in order, and no others except on an edge.
spec fn is_with_crossings(path: [Point], stroke: [Point], edges: [Int]) -> Bool {
  last = path.last() else return stroke.is_empty()
  earlier = path[..path.size - 1]
  (stroke.last() == last and is_with_crossings(earlier, stroke[..stroke.size - 1], edges))
    or (edges.has(last.x) and is_with_crossings(earlier, stroke, edges))
}

// One piece ends where the next begins, on the edge between their tiles.
spec fn are_joined(piece: Piece, next: Piece, edges: [Int]) -> Bool {
  joint = next.stroke.first() else return false
  piece.stroke.last() == joint
    and (piece.tile - next.tile).abs() == 1
    and edges.get(min(piece.tile, next.tile)) == joint.x
}

pub fn tile_at(point: Point, edges: [Int]) -> Int { edges.count(edge => edge <= point.x) }

fn is_well_inside(point: Point, edges: [Int]) -> Bool {
  edges.all(edge => (point.x - edge).abs() >= overshoot)
}

// Ends a piece where it last left its tile, and returns the rest as a piece of the next tile.
fn split_off(edit piece: Piece, edges: [Int], is_rightward: Bool) -> Piece {
  claim is_with_crossings(piece.stroke + result.stroke, old piece.stroke, edges)
  claim are_joined(piece, result, edges)
  claim piece.tile == old piece.tile and piece.stroke.first() == (old piece.stroke).first()

  (edge, step) = if is_rightward { (edges[piece.tile], 1) } else { (edges[piece.tile - 1], -1) }
  inside = piece.stroke.find_last_where(point => (point.x - edge) * step <= 0)
    else panic("a piece has a point in its own tile")
  (from, to) = (piece.stroke[inside], piece.stroke[inside + 1])
  crossing = Point { x: edge, y: from.toward(to, F64(edge - from.x) / F64(to.x - from.x)).y }

  rest: Stroke = [crossing] + piece.stroke[inside + 1..]
  piece.stroke.truncate(inside + 1)
  if from != crossing { piece.stroke.push(crossing) }
  spec (kept, moved) = ((old piece.stroke)[..inside + 1], (old piece.stroke)[inside + 1..])
  spec added = if from == crossing { [crossing] } else { [crossing, crossing] }
  proof crossings_fit_anywhere(kept, added, moved, edges)
  Piece { tile: piece.tile + step, stroke: rest }
}
