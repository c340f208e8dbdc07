// Decides how much of the sheet the views show. Letters get too small to draw when a long word has
// to fit a narrow window, so there the views can close in on the selected pairing.
import ./frame { Frame }
import ./studio

var window_size = Window.size()
var wants_close_up = false

task follow_window {
  loop {
    await Window.wait_for(["resize"])
    @window_size = Window.size()
  }
}

// A short window gets smaller letters, so that both views stay in sight.
live least_half_width = match @window_size.0 {
  ..600 => 1700
  600..900 => 3200
  else => if @window_size.1 < 780 { 5800 } else { 4300 }
}

live whole =
  Frame.around(studio.design.half_width(), studio.design.strokes(studio.pull), @least_half_width)

pub live can_close_up = @whole.half_width > @least_half_width
pub live is_close_up = @can_close_up and @wants_close_up

pub live frame = if @is_close_up {
  Frame { center: studio.design.center(studio.selected), half_width: @least_half_width }
} else {
  @whole
}

pub fn toggle_close_up() { @wants_close_up = not @wants_close_up }
