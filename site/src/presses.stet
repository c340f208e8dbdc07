// A button can scroll the page or close a dialog, and so put something else under the pointer
// halfway through a double click or tap. A button there drops the second press by itself. The paper
// and the slider don't, so they ask here.
import browser

const double_press_ms = 500.0
const double_press_pixels = 30.0

// The Nib list opens within this many pixels of the press that opens it.
const list_pixels = 150.0

pub type Taker = paper | slider | nib_list

data Press { event: MouseEvent, ms: F64, reach: F64 = double_press_pixels, taker: Taker? = none }

// This is in the window's pixels, which a scroll doesn't move.
fn Press.is_repeated_by(self, event: PointerEvent) -> Bool {
  event.time_stamp - @ms <= double_press_ms
    and (event.client_x - @event.client_x).hypot(event.client_y - @event.client_y) <= @reach
}

var previous: Press? = none
var latest: Press? = none

// This hears a press before any handler does, even in a dialog or a menu, which keep their presses
// from the rest of the page.
task note_presses {
  window.on_pointerdown(
    event => (@previous, @latest) = (@latest, Press { event, ms: window.performance.now() }),
    capture: true,
  )
}

// Returns false if this press repeats one that went to something else, or that was itself refused.
pub fn offer_to(taker: Taker, event: PointerEvent) -> Bool {
  if @previous is some(first) and first.taker != taker and first.is_repeated_by(event) {
    return false
  }

  if edit @latest is some(press) { press.taker = taker }
  true
}

// The browser draws a select's list, and doesn't tell the page of a press in it.
pub fn note_nib_chosen() {
  if @latest is some(opening) and opening.taker == :nib_list {
    @latest = Press { event: opening.event, ms: window.performance.now(), reach: list_pixels }
  }
}
