// Which strokes the eraser takes.
import ./ink { Point, eraser_radius, lines }

pub fn is_rubbed(stroke: [Point], eraser_path: [Point]) -> Bool {
  not eraser_path.is_empty() and lines(stroke).any(((from, to)) => {
    eraser_path.any(eraser => eraser.distance_to_line(from, to) <= eraser_radius)
  })
}
