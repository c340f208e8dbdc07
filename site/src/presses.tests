import test_tabs { BrowserTab, css, open_blank_tab, wait }
import ./helpers {
  cards, drag, ink, pair, save, scores, set_pull, sheet, sketch_love_hate, stroke_count,
  wait_for_toast,
}

with test_tabs

const paper = ".upright .paper"

fn open_window(width: Int, height: Int) -> BrowserTab {
  tab = open_blank_tab()
  tab.resize(width, height)
  if width < 600 { tab.add_touch_screen() }
  tab.set_reduced_motion(true)
  tab.set_frame_rate(10)
  tab.visit("/")
  tab
}

// A place is in the window's pixels.
type Place = (F64, F64)

fn middle_of(tab: BrowserTab, target: Str) -> Place {
  box = tab.bounding_box(target)
  (box.x + box.width / 2.0, box.y + box.height / 2.0)
}

// Presses whatever part of an element is at a place.
fn press_at(tab: BrowserTab, place: Place, is_finger: Bool, inside: Str = css("html")) {
  box = tab.bounding_box(inside)
  (x, y) = (place.0 - box.x, place.1 - box.y)
  if is_finger {
    tab.finger_down(inside, x, y)
    tab.finger_up()
  } else {
    tab.point_at(inside, x, y)
    tab.pointer_down()
    tab.pointer_up()
  }
}

fn double_press(tab: BrowserTab, target: Str, is_finger: Bool = false) {
  place = middle_of(tab, target)
  press_at(tab, place, is_finger, inside: target)
  wait(150ms)
  press_at(tab, place, is_finger)
}

test "a double click or tap on Open draws no dot on the design that it opens" {
  set_time_limit(120s)
  is_phone = each(true, false)
  tab = if is_phone { open_window(390, 844) } else { open_window(1400, 900) }
  save(tab, button: "Save to gallery")
  sketch_love_hate(tab)
  wait_for_toast()
  tab.scroll_by(css(".drafts"), 0.0, 9000.0)
  double_press(tab, "Open away / home", is_finger: is_phone)
  expect sheet(tab) == "away/home: 8" and cards(tab, ".drafts") == ["love / hate: 10"]
  expect scores(tab, :upright)[3] == "y 97%" and scores(tab, :turned)[0] == "h 97%"
}

test "a double click on Keep drawing draws no dot" {
  set_time_limit(120s)
  tab = open_window(1400, 900)
  before = tab.texts(css(".score"))
  tab.click("Check and save")
  double_press(tab, "Keep drawing")
  expect sheet(tab) == "away/home: 8" and tab.texts(css(".score")) == before
  expect cards(tab, ".drafts") == []
}

test "a double click on a card's Download SVG gives one file, and draws no dot" {
  set_time_limit(120s)
  tab = open_window(1920, 1200)
  sketch_love_hate(tab)
  tab.click("Download the draft love / hate")
  double_press(tab, "Download SVG")
  expect sheet(tab) == "love/hate: 10" and cards(tab, ".drafts") == ["love / hate: 10"]
  expect tab.downloads().size == 1
}

test "a double click on the paper draws two dots, and a line can follow a button at once" {
  set_time_limit(120s)
  tab = open_window(1400, 900)
  pair(tab, "z", "z")
  tab.double_click(css(paper))
  expect stroke_count(tab) == 2
  tab.click("Eraser")
  tab.click("Pen")
  drag(tab, :upright, [(-300, -400), (300, -400)])
  expect stroke_count(tab) == 3
}

// How a press follows the one before it, and whether that makes it a part of the same click.
table Follow | pause: Duration | pixels: F64 | is_repeat: Bool {
  at_once    | 0ms             | 0.0         | true
  barely     | 400ms           | 28.0        | true
  too_late   | 550ms           | 0.0         | false
  too_far    | 0ms             | 33.0        | false
}

// This is halfway up the paper, and beside the review, where a press closes that.
fn margin_of_paper(tab: BrowserTab) -> Place {
  box = tab.bounding_box(css(paper))
  (box.x + 80.0, box.y + box.height / 2.0)
}

// Presses the paper at a place, and drags down from there.
fn drag_from(tab: BrowserTab, place: Place, is_finger: Bool) {
  box = tab.bounding_box(css("html"))
  (x, y) = (place.0 - box.x, place.1 - box.y)
  if is_finger {
    tab.finger_down(css("html"), x, y)
    tab.finger_move(css("html"), x, y + 25.0)
    tab.finger_up()
  } else {
    tab.point_at(css("html"), x, y)
    tab.pointer_down()
    tab.point_at(css("html"), x, y + 25.0)
    tab.pointer_up()
  }
}

test "with any tool, a press changes ink just if it doesn't repeat one that was off the paper" {
  set_time_limit(120s)
  (tool, is_finger) = (each("Pen", "Eraser", "Move", "Bend", "Trim"), each(false, true))
  tab = open_window(1400, 900)
  pair(tab, "z", "z")
  set_pull(tab, 0)
  drag(tab, :upright, [(-4000, 0), (4000, 0)])
  drawn = ink(tab, :upright)
  tab.click(tool)

  place = margin_of_paper(tab)
  for follow in Follow.all {
    tab.click("Check and save")
    wait(1s)
    press_at(tab, place, is_finger, inside: css(".review"))
    wait(follow.pause)
    drag_from(tab, (place.0 + follow.pixels, place.1), is_finger)
    expect (ink(tab, :upright) == drawn) == follow.is_repeat
    if not follow.is_repeat { tab.click("Undo") }
  }
}

test "the rest of a triple click reaches neither the paper nor the slider, and both work afterward" {
  set_time_limit(120s)
  is_finger = each(false, true)
  tab = open_window(1920, 1200)
  drawn = ink(tab, :upright)
  slider = middle_of(tab, "Pull toward a compromise")
  for place in [margin_of_paper(tab), slider] {
    tab.click("Check and save")
    wait(1s)
    press_at(tab, place, is_finger, inside: css(".review"))
    for _ in 0..2 {
      wait(300ms)
      press_at(tab, place, is_finger)
    }

    expect ink(tab, :upright) == drawn and tab.value("Pull toward a compromise") == "9"
  }

  tab.press_in("Pull toward a compromise", "left")
  expect tab.texts(css("output")) == ["80%"]
  wait(1s)
  press_at(tab, slider, is_finger)
  expect tab.texts(css("output")) == ["50%"]
}

test "a double click in the Nib list, which opens over the paper, draws no dot" {
  set_time_limit(120s)
  tab = open_window(1400, 900)
  (x, y) = middle_of(tab, "Nib")
  tab.click("Nib")
  wait(2s)
  tab.type("Nib", "Fine liner")
  press_at(tab, (x, y + 80.0), false)
  expect stroke_count(tab) == 8
  wait(550ms)
  press_at(tab, (x, y + 80.0), false)
  expect stroke_count(tab) == 9
}
