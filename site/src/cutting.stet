// Shares a stroke out among the tiles that it runs through, for people who write joined up.
import ./ink { Point, Stroke }

// A stroke that strays less than this into the next tile still belongs to its own.
const overshoot = 130

pub data Piece { tile: Int, stroke: Stroke }

// `edges` has the places where one tile meets the next, from left to right. The outer tiles go on
// forever. Two pieces that follow each other share a point, which is exactly on an edge.
pub fn cut(stroke: [Point], edges: [Int]) -> List<Piece> {
  if stroke.is_empty() { return [] }
  anchor = stroke.first_where(point => is_well_inside(point, edges)) else stroke[stroke.size / 2]

  var pieces = List<Piece>()
  var current = Piece { tile: tile_at(anchor, edges), stroke: [] }
  for point in stroke {
    current.stroke.push(point)
    while is_well_inside(point, edges) and tile_at(point, edges) != current.tile {
      next = split_off(edit current, edges, tile_at(point, edges) > current.tile)
      pieces.push(replace(edit current, next))
    }
  }

  pieces.push(current)
  pieces
}

pub fn tile_at(point: Point, edges: [Int]) -> Int { edges.count(edge => edge <= point.x) }

fn is_well_inside(point: Point, edges: [Int]) -> Bool {
  edges.all(edge => (point.x - edge).abs() >= overshoot)
}

// Ends a piece where it last left its tile, and returns the rest as a piece of the next tile.
fn split_off(edit piece: Piece, edges: [Int], is_rightward: Bool) -> Piece {
  (edge, step) = if is_rightward { (edges[piece.tile], 1) } else { (edges[piece.tile - 1], -1) }
  inside = piece.stroke.find_last_where(point => (point.x - edge) * step <= 0)
    else panic("a piece has a point in its own tile")
  (from, to) = (piece.stroke[inside], piece.stroke[inside + 1])
  crossing = Point { x: edge, y: from.toward(to, F64(edge - from.x) / F64(to.x - from.x)).y }

  rest: Stroke = [crossing] + piece.stroke[inside + 1..]
  piece.stroke.truncate(inside + 1)
  if from != crossing { piece.stroke.push(crossing) }
  Piece { tile: piece.tile + step, stroke: rest }
}
