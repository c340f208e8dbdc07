// The two pens. One follows the pointer, and the other is always a half turn from it.
import ./ink { Point, Side, Stroke, draw_line }
import ./studio

// A stroke gets a new point when the pen has gone the least step, and has no gap over the longest.
const least_step = 24.0
const longest_step = 48.0

// Both are on the upright sheet, whichever view the hand is in.
data Gesture { pointer: Int, path: Stroke }
pub data Hand { side: Side, at: Point }

var gesture: Gesture? = none
pub var hand: Hand? = none

// The stroke that's being drawn. It's corrected only once the pen lifts.
pub live wet: Stroke = @gesture?.path else []

// The ink that both views show, as the upright one sees it.
pub live strokes = if @wet.is_empty() { @dry } else { @dry + [@wet] }
live dry = studio.design.strokes(studio.pull)

pub live readings = studio.design.readings(studio.pull, wet: @wet)

// A second finger, or the heel of a hand, doesn't disturb a stroke that's under way.
pub fn press(pointer: Int, at: Hand) {
  if is_busy_with_another(pointer) { return }
  @gesture = Gesture { pointer, path: [at.at] }
  @hand = at
}

pub fn move(pointer: Int, to: Hand) {
  if is_busy_with_another(pointer) { return }
  @hand = to
  if edit @gesture is some(gesture)
      and gesture.path[gesture.path.size - 1].distance(to.at) >= least_step {
    draw_line(edit gesture.path, to.at, longest_step)
  }
}

pub fn lift(pointer: Int, at: Hand) {
  if is_busy_with_another(pointer) { return }
  move(pointer, at)
  if @gesture.take() is some(finished) { studio.draw(finished.path) }
}

pub fn cancel(pointer: Int) {
  if not is_busy_with_another(pointer) { abandon() }
}

// Drops the stroke that's under way, if there is one.
pub fn abandon() {
  @gesture = none
  @hand = none
}

pub fn leave() {
  if @gesture is none { @hand = none }
}

fn is_busy_with_another(pointer: Int) -> Bool {
  @gesture is some(gesture) and gesture.pointer != pointer
}
