// One drag of Move, Bend or Trim, from the press to wherever the pointer is now.
import ./correction { Pull }
import ./design { Design }
import ./ink { Point, Stroke, lines, tool_radius }
import ./joining { WholeStroke }
import ./reshaping { Offset, bent, moved }

pub type Reshaper = move | bend | trim

// A stroke, and the point of it that's been grabbed.
pub data Grab { whole: WholeStroke, grip: Point }

// Where two strokes are as near, this takes the one that's painted on top.
pub fn grab(strokes: [WholeStroke], at: Point) -> Grab? {
  var nearest: (Int, Point)? = none, least = tool_radius
  for s, whole in strokes {
    for (from, to) in lines(whole.stroke) {
      distance = at.distance_to_line(from, to)
      if distance <= least {
        (nearest, least) = ((s, from.toward(to, at.fraction_along(from, to))), distance)
      }
    }
  }

  (s, grip) = try nearest
  Grab { whole: strokes[s], grip }
}

// `after` is both what's shown during the drag and what's kept when it ends.
pub type Drag {
  pub readonly before: Design,
  pub readonly after: Design,
  pub readonly carried: Stroke,
  tool: Reshaper,
  start: Point,
  pointer: Point,
  grabbed: Grab?,
}

pub fn Drag.new(design: Design, pull: Pull, tool: Reshaper, at: Point) -> Drag {
  grabbed = if tool == :trim { none } else { grab(design.whole_strokes(pull), at) }
  var drag = Drag {
    before: design,
    after: design,
    carried: [],
    tool,
    start: at,
    pointer: at,
    grabbed,
  }

  drag.go_to(at, pull)
  drag
}

pub fn Drag.go_to(edit self, to: Point, pull: Pull) {
  from = replace(edit @pointer, to)
  if @tool == :trim { return @after.trim(from, to, pull) }

  // These start afresh from the press each time, so coming back to it undoes them.
  Grab { whole, grip } = @grabbed else return
  offset = Offset { x: to.x - @start.x, y: to.y - @start.y }
  @carried = if @tool == :move {
    moved(whole.stroke, offset)
  } else {
    bent(whole.stroke, grip, offset)
  }

  @after = @before

  // Sharing a stroke out afresh could pass some of it to another tile, though none had moved.
  if @carried != whole.stroke { @after.redraw(whole.places, @carried, pull) }
}
