// Writes the design out again, stroke by stroke, so that both pens can be watched at work.
import ./ink { Stroke }

const writing_ms = 2800.0

// How much of the ink has been written, from 0 to 1. It's none when nothing is being replayed.
pub var progress: F64? = none

task play_on_opening { show_off() }

// Plays a replay that nobody asked for, unless they've asked for less motion.
pub fn show_off() {
  if not Window.matches_media("(prefers-reduced-motion: reduce)") { play() }
}

pub action play() {
  restart if running

  @progress = 0.0
  start = await Window.next_frame()
  loop {
    elapsed = await Window.next_frame() - start
    if elapsed >= writing_ms { break }
    @progress = elapsed / writing_ms
  }

  @progress = none
}

pub fn stop() {
  play.stop()
  @progress = none
}

pub fn written_so_far(strokes: [Stroke], fraction: F64) -> List<Stroke> {
  var left = (F64(strokes.sum(stroke => stroke.size)) * fraction).ceil().to_int_clamped()
  var written = List<Stroke>()
  for stroke in strokes {
    if left <= 0 { break }
    written.push(copy stroke.first_items(left))
    left -= stroke.size
  }

  written
}
