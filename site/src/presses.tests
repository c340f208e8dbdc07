import test_tabs { BrowserTab, css, open_blank_tab, open_tab, wait }
import ./helpers { cards, drag, pair, scores, sheet, sketch_love_hate, stroke_count }

with test_tabs

const paper = ".upright .paper"

fn open_window(width: Int, height: Int) -> BrowserTab {
  tab = open_blank_tab()
  tab.resize(width, height)
  tab.set_reduced_motion(true)
  tab.visit("/")
  tab
}

// A place is in the window's pixels.
type Place = (F64, F64)

fn middle_of(tab: BrowserTab, target: Str) -> Place {
  box = tab.bounding_box(target)
  (box.x + box.width / 2.0, box.y + box.height / 2.0)
}

// Presses whatever part of an element is at a place.
fn press_at(tab: BrowserTab, place: Place, is_finger: Bool, inside: Str = css("html")) {
  box = tab.bounding_box(inside)
  (x, y) = (place.0 - box.x, place.1 - box.y)
  if is_finger {
    tab.finger_down(inside, x, y)
    tab.finger_up()
  } else {
    tab.point_at(inside, x, y)
    tab.pointer_down()
    tab.pointer_up()
  }
}

fn double_press(tab: BrowserTab, target: Str, is_finger: Bool = false) {
  place = middle_of(tab, target)
  press_at(tab, place, is_finger, inside: target)
  wait(150ms)
  press_at(tab, place, is_finger)
}

test "a double click or tap on Open draws no dot on the design that it opens" {
  set_time_limit(120s)
  is_phone = each(false, true)
  tab = if is_phone { open_window(390, 844) } else { open_window(1400, 900) }
  tab.click("Check and save")
  tab.click("Save to gallery")
  sketch_love_hate(tab)
  wait(6s)
  tab.scroll_by(css(".drafts"), 0.0, 9000.0)
  double_press(tab, "Open away / home", is_finger: is_phone)
  expect sheet(tab) == "away/home: 8" and cards(tab, ".drafts") == ["love / hate: 10"]
  expect scores(tab, :upright)[3] == "y 97%" and scores(tab, :turned)[0] == "h 97%"
}

test "a double click on Keep drawing draws no dot" {
  set_time_limit(120s)
  tab = open_window(1400, 900)
  before = tab.texts(css(".score"))
  tab.click("Check and save")
  double_press(tab, "Keep drawing")
  expect sheet(tab) == "away/home: 8" and tab.texts(css(".score")) == before
  expect cards(tab, ".drafts") == []
}

test "a double click on a card's Download SVG gives one file, and draws no dot" {
  set_time_limit(120s)
  tab = open_window(1920, 1200)
  sketch_love_hate(tab)
  tab.click("Download the draft love / hate")
  double_press(tab, "Download SVG")
  expect sheet(tab) == "love/hate: 10" and cards(tab, ".drafts") == ["love / hate: 10"]
  expect tab.downloads().size == 1
}

test "a double click on the paper draws two dots, and a line can follow a button at once" {
  set_time_limit(120s)
  tab = open_window(1400, 900)
  pair(tab, "z", "z")
  tab.double_click(css(paper))
  expect stroke_count(tab) == 2
  tab.click("Eraser")
  tab.click("Pen")
  drag(tab, :upright, [(-300, -400), (300, -400)])
  expect stroke_count(tab) == 3
}
