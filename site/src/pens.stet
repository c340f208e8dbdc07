// The two pens. One follows the pointer, and the other is always a half turn from it.
import ./design { Design }
import ./drag { Drag, Reshaper, grab }
import ./erasing { is_rubbed }
import ./framing
import ./ink { Point, Side, Stroke, draw_line, longest_step }
import ./replay { written_so_far }
import ./studio

// A stroke gets a new point when the pen has gone this far.
const least_step = 24.0

pub table Tool | reshaper: Reshaper? {
  pen          | none
  eraser       | none
  move         | :move
  bend         | :bend
  trim         | :trim
}

// Points are on the upright sheet, whichever view the hand is in.
data Gesture { pointer: Int, is_finger: Bool, tool: Tool, path: Stroke, drag: Drag? }
pub data Hand { side: Side, at: Point }

pub var tool = Tool.pen
var hand: Hand? = none
var gesture: Gesture? = none

pub live is_down = @gesture is not none

// A gesture changes the design only when it ends, and until then these show what it would do.
live wet = path_of(:pen)
live rubbed = path_of(:eraser)
pub live design: Design = @drag?.after else studio.design

// Another finger can press Undo, say, during a drag, which mustn't then bring back the old design.
live drag: Drag? = if @gesture?.drag is some(drag) and drag.before == studio.design {
  drag
} else {
  none
}

fn path_of(tool: Tool) -> Stroke {
  if @gesture is some(gesture) and gesture.tool == tool { gesture.path } else { [] }
}

// The ink that both views show, as the upright one sees it.
pub live strokes = match replay.progress {
  some(fraction) => written_so_far(@dry, fraction)
  none => if @wet.is_empty() { @dry } else { @dry + [@wet] }
}

live dry = @corrected.filter(stroke => not is_rubbed(stroke, @rubbed))
live corrected = @design.strokes(studio.pull)

// During a replay the pens follow the ink, and not the pointer.
pub live hand_shown: Hand? = if replay.progress is none {
  @hand
} else {
  @strokes.last()?.last().map(at => Hand { side: :upright, at })
}

pub live tool_shown = if replay.progress is none { @tool } else { Tool.pen }

// The stroke that's being dragged, or that a press would grab. It's empty if there's none.
pub live grabbed: Stroke = if @is_down {
  @drag?.carried else []
} else if @tool_shown is :move | :bend and @hand is some(hand) {
  grab(@whole_strokes, hand.at)?.whole.stroke else []
} else {
  []
}

live whole_strokes = studio.design.whole_strokes(studio.pull)

pub live readings = @design.readings(studio.pull, wet: @wet)

pub fn choose(tool: Tool) { @tool = tool }

// A button that's let go while another window is in front may never be reported.
task lift_on_blur {
  loop {
    await Window.wait_for(["blur"])
    finish()
  }
}

// A second finger, or the heel of a hand, doesn't disturb a stroke that's under way.
pub fn press(pointer: Int, at: Hand, is_finger: Bool) {
  if not is_finger { drop_finger() }
  if is_busy_with_another(pointer) { return }
  replay.stop()
  started = @tool.reshaper.map(tool => Drag(studio.design, studio.pull, tool, at.at))
  @gesture = Gesture { pointer, is_finger, tool: @tool, path: [at.at], drag: started }
  @hand = at

  // A close-up follows the selection, so changing that would move the paper under the pen.
  if not framing.is_close_up { studio.select(studio.design.tile_at(at.at)) }
}

pub fn move(pointer: Int, to: Hand) {
  if is_busy_with_another(pointer) { return }
  @hand = to
  if edit @gesture is some(gesture) {
    if edit gesture.drag is some(drag) {
      drag.go_to(to.at, studio.pull)
    } else if gesture.path[gesture.path.size - 1].distance(to.at) >= least_step {
      draw_line(edit gesture.path, to.at, longest_step)
    }
  }
}

pub fn lift(pointer: Int, at: Hand) {
  if is_busy_with_another(pointer) { return }
  move(pointer, at)
  finish()
}

fn finish() {
  shown = @design
  finished = @gesture.take() else return
  match finished.tool {
    :pen => studio.draw(finished.path)
    :eraser => studio.erase(finished.path)
    :move | :bend | :trim => studio.keep_reshaped(shown)
  }
}

pub fn cancel(pointer: Int) {
  if not is_busy_with_another(pointer) { abandon() }
}

// Drops the stroke that's under way, if there is one.
pub fn abandon() {
  @gesture = none
  @hand = none
}

// A finger that's down when a pen or a mouse presses is taken for a resting hand.
pub fn drop_finger() {
  if @gesture?.is_finger == true { abandon() }
}

pub fn leave() {
  if @gesture is none { @hand = none }
}

fn is_busy_with_another(pointer: Int) -> Bool {
  @gesture is some(gesture) and gesture.pointer != pointer
}
