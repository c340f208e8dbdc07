// Which strokes the eraser takes.
import ./ink { Point, lines, tool_radius }

pub fn is_rubbed(stroke: [Point], eraser_path: [Point]) -> Bool {
  not eraser_path.is_empty() and lines(stroke).any(((from, to)) => {
    eraser_path.any(eraser => eraser.distance_to_line(from, to) <= tool_radius)
  })
}
