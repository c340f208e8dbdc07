// Puts joined-up writing together again, from the pieces that cutting.stet shared among the tiles.
import ./ink { Point, Stroke }

// Where a piece is kept: in which tile, and where among that tile's strokes.
pub data Place { tile: Int, position: Int }

pub fn positions_in(tile: Int, places: [Place]) -> List<Int> {
  places.filter(place => place.tile == tile).map(place => place.position)
}

// A stroke as it looks on the sheet, and the places of its pieces.
pub data WholeStroke { stroke: Stroke, places: List<Place> }

// One piece ends where another begins.
data Joint { from: Place, to: Place, is_corner: Bool }

// A turn of more radians than this is a corner.
const gentle_turn = 0.5

// Which piece follows which.
type Links = Map<Place, Place>

// `ink` has each tile's strokes, where they lie on the sheet.
pub fn whole_strokes(ink: [List<Stroke>], edges: [Int]) -> List<WholeStroke> {
  links = linked(joints(ink, edges))
  continuing = Set.of(links.values())

  // First pieces come first. Any that are left then are in loops, which can start anywhere.
  var found = List<WholeStroke>(), used = Set<Place>()
  for start in places(ink).sorted_by(place => continuing.has(place)) {
    if used.has(start) { continue }
    chain = chain_from(start, links)
    var stroke: Stroke = [ink[start.tile][start.position][0]]
    for place in chain {
      stroke.extend(ink[place.tile][place.position][1..])
      used.add(place)
    }

    found.push(WholeStroke { stroke, places: chain })
  }

  found
}

// Ink can cross an edge more than once at the same point. Then the pieces that go straight on are
// linked first, and otherwise they're linked in the order in which they were drawn.
fn linked(candidates: [Joint]) -> Links {
  var links = Links()
  for joint in candidates.sorted_by(it => it.is_corner) {
    if not links.has(joint.from) and piece_before(joint.to, links) is none {
      links[joint.from] = joint.to
    }
  }

  // That can close a loop too soon, so a loop is spliced into any other chain that it meets.
  for joint in candidates {
    if is_in_loop_without(joint.from, joint.to, links)
        or is_in_loop_without(joint.to, joint.from, links) {
      ahead = links.swap_remove(joint.from)
      if piece_before(joint.to, links) is some(behind) {
        if ahead is some(next) { links[behind] = next } else { _ = links.swap_remove(behind) }
      }

      links[joint.from] = joint.to
    }
  }

  links
}

fn piece_before(place: Place, links: Links) -> Place? {
  links.keys().first_where(other => links[other] == place)
}

fn chain_from(start: Place, links: Links) -> List<Place> {
  var chain: List<Place> = [start]
  while links.get(chain[chain.size - 1]) is some(next) and next != start { chain.push(next) }
  chain
}

fn is_in_loop_without(place: Place, other: Place, links: Links) -> Bool {
  chain = chain_from(place, links)
  links.has(chain[chain.size - 1]) and not chain.has(other)
}

fn places(ink: [List<Stroke>]) -> List<Place> {
  List
    .filled_by(ink.size, tile => List.filled_by(ink[tile].size, position => Place {
      tile,
      position,
    }))
    .flatten()
}

fn joints(ink: [List<Stroke>], edges: [Int]) -> List<Joint> {
  var found = List<Joint>()
  for from in places(ink) {
    [.., before, end] = ink[from.tile][from.position] else continue
    tile = tile_across(end, from.tile, edges) else continue
    for position, piece in ink[tile] {
      if piece is [start, after, ..] and start == end {
        is_corner = turn(before, end, after) > gentle_turn
        found.push(Joint { from, to: Place { tile, position }, is_corner })
      }
    }
  }

  found
}

// The neighbor that a tile meets at this point, if it's on the edge between them.
fn tile_across(point: Point, tile: Int, edges: [Int]) -> Int? {
  if edges.get(tile) == point.x { return tile + 1 }
  if tile > 0 and edges[tile - 1] == point.x { tile - 1 } else { none }
}

fn turn(before: Point, corner: Point, after: Point) -> F64 {
  (in_x, in_y) = (F64(corner.x - before.x), F64(corner.y - before.y))
  (out_x, out_y) = (F64(after.x - corner.x), F64(after.y - corner.y))
  (in_x * out_y - in_y * out_x).atan2(in_x * out_x + in_y * out_y).abs()
}
