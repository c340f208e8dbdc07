// Reads SVG path data back as shapes, so that tests can compare what's drawn.

pub type Corner = (Int, Int)

// The corners of a closed shape, in the order in which they're joined.
type Loop = List<Corner>

pub data Outline { loops: List<Loop> }

pub fn numbers(text: Str) -> List<Int> {
  spaced = text.replace("M", " ").replace("L", " ").replace("Z", " ")
  spaced.words().list().map(word => word.to_int() else panic("that isn't a number"))
}

pub fn corners(path: Str) -> List<Corner> {
  numbers(path).chunks(2).list().map(pair => (pair[0], pair[1]))
}

pub fn Outline.new(path: Str) -> Outline {
  loops = path.split('M').list()[1..].map(part => {
    corners(part.strip_suffix("Z") else panic("that loop isn't closed"))
  })

  Outline { loops }
}

pub fn Outline.corners(self) -> List<Corner> { @loops.flatten() }

pub fn Outline.passes(self, x: Int, y: Int) -> Bool { passes(@corners(), x, y) }

// Whether a path comes close to a point.
pub fn passes(path: [Corner], x: Int, y: Int) -> Bool {
  path.any(corner => (corner.0 - x).abs() < 90 and (corner.1 - y).abs() < 90)
}

pub fn Outline.is_half_turn_of(self, other: Outline) -> Bool {
  turned = other.loops.map(corners => corners.map(((x, y)) => (-x, -y)))
  @loops.size == turned.size and every i in 0..turned.size { is_same_loop(@loops[i], turned[i]) }
}

// A loop may start from any of its corners. The way that it runs decides whether it leaves a hole
// where it overlaps another, so it may run backward only if it's too flat to enclose anything.
fn is_same_loop(a: [Corner], b: [Corner]) -> Bool {
  runs_with(a, b) or (is_flat(a) and runs_with(a.reversed(), b))
}

fn runs_with(a: [Corner], b: [Corner]) -> Bool {
  for start, corner in a {
    if corner == b.first() and a[start..] + a[..start] == b { return true }
  }

  false
}

fn is_flat(corners: [Corner]) -> Bool {
  (x, y) = corners[0]
  (far_x, far_y) = corners.first_where(corner => corner != (x, y)) else return true
  corners.all(corner => (corner.0 - x) * (far_y - y) == (corner.1 - y) * (far_x - x))
}

test "outlines with the same corners are told apart by how those are joined" {
  original = Outline("M0 0L9 0L9 5L0 7Z")
  expect Outline("M-9 -5L0 -7L0 0L-9 0Z").is_half_turn_of(original)

  crossed = "M0 0L-9 -5L-9 0L0 -7Z"
  backward = "M0 -7L-9 -5L-9 0L0 0Z"
  in_two = "M0 0L-9 0ZM-9 -5L0 -7Z"
  expect not Outline(each(crossed, backward, in_two)).is_half_turn_of(original)
}
