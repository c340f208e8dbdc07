// A button can scroll the page or close a dialog, and so put something else under the pointer
// halfway through a double click or tap. A button there drops the second press by itself. The paper
// and the slider don't, so they note each press here, and then see whether it's to be ignored.
import browser

const double_press_ms = 500.0
const double_press_pixels = 30.0

// The Nib list opens within this many pixels of the press that opens it.
const list_pixels = 150.0

// The first three have `data-notes-presses`, and call `note` themselves.
pub type Target = paper | slider | nib_list | elsewhere

// This keeps the event and not its place, since a test that reads a place has to run in Chromium.
data Press {
  target: Target,
  event: MouseEvent,
  ms: F64,
  reach: F64 = double_press_pixels,
  is_ignored: Bool = false,
}

var latest: Press? = none
pub live is_latest_ignored = @latest?.is_ignored else false

// A press is ignored if it repeats one that went to something else, or that was itself ignored.
pub fn note(target: Target, event: PointerEvent) {
  is_ignored = @latest is some(before)
    and (before.target != target or before.is_ignored)
    and before.is_repeated_by(event)
  own = browser.event_of(event.handle)?.as<MouseEvent>() else panic("a handler has its event")
  @latest = Press { target, event: own, ms: now(), is_ignored }
}

// This is in the window's pixels, which a scroll doesn't move.
fn Press.is_repeated_by(self, event: PointerEvent) -> Bool {
  event.time_stamp - @ms <= double_press_ms
    and (event.client_x - @event.client_x).hypot(event.client_y - @event.client_y) <= @reach
}

// Capturing hears a press even in a dialog or a menu, which keep theirs from the rest of the page.
task note_presses_elsewhere {
  window.on_pointerdown(event => note_if_elsewhere(event), capture: true)
}

fn note_if_elsewhere(event: MouseEvent) {
  if event.target?.as<Element>()?.closest("[data-notes-presses]") is none {
    @latest = Press { target: :elsewhere, event, ms: now() }
  }
}

// The browser draws a select's list, and doesn't tell the page of a press in it. So a choice counts
// as one, anywhere near the press that opened the list.
pub fn note_nib_chosen() {
  if @latest is some(opening) and opening.target == :nib_list and not opening.is_ignored {
    @latest = Press { ..opening, target: :elsewhere, ms: now(), reach: list_pixels }
  }
}

fn now() -> F64 { window.performance.now() }
