import test_tabs { css, open_tab }
import ./helpers {
  clumsy_w, drag, draw_in, ink, open_blank_sheet, pair, scores, stroke_count, wait_for_replay,
  words_shown,
}

with test_tabs

test "undo and redo go a stroke at a time, by button or by key" {
  tab = open_blank_sheet()
  drag(tab, :upright, [(3000, 0), (3000, 500)])
  drag(tab, :turned, [(3500, 0), (3500, 500)])
  both = ink(tab, :upright)
  tab.click("Undo")
  expect stroke_count(tab) == 1 and ink(tab, :upright)[0].passes(3000, 500)
  tab.press("ctrl+z")
  expect stroke_count(tab, side: :turned) == 0

  tab.press("ctrl+shift+z")
  tab.click("Redo")
  expect ink(tab, :upright) == both and tab.is_disabled("Redo")
}

test "undo brings back earlier words with their ink, even from a longer design's last pairing" {
  tab = open_blank_sheet()
  draw_in(tab, 1, clumsy_w)
  before = ink(tab, :upright)
  pair(tab, "sooooos", "")
  tab.click(css(".upright .score:last-of-type"))
  tab.click("Undo")
  expect words_shown(tab) == "away/home" and tab.value("Second word") == "home"
  expect ink(tab, :upright) == before
}

test "sketching the rest leaves a drawn pairing as it is" {
  tab = open_blank_sheet()
  draw_in(tab, 1, clumsy_w)
  mine = ink(tab, :upright)[0]
  tab.click("Sketch the rest")
  wait_for_replay()
  expect ink(tab, :upright).has(mine) and tab.is_disabled("Sketch the rest")
  expect scores(tab, :turned).all(score => score.ends_with("%"))

  tab.click("Clear the ink")
  expect stroke_count(tab) == 0 and tab.is_disabled("Clear the ink")
}

test "the nib and the guides change both views, and typing a word presses no tool's key" {
  tab = open_blank_sheet()
  tab.type("Nib", "Fine liner")
  expect tab.attribute(css(".turned .paper .ink"), "stroke-width") == "58"
  tab.press_in("First word", "g")
  expect tab.count(css(".guide")) == 4
  tab.click("Guides")
  expect tab.count(css(".guide")) == 0
}

test "P chooses the pen, G hides and shows the guides, and the right button draws nothing" {
  tab = open_tab("/")
  tab.click("Eraser")
  tab.press("p")
  expect tab.texts(css(".segmented [aria-pressed=true]")) == ["Pen"]
  for guides in [0, 2] {
    tab.press("g")
    expect tab.count(css(".upright .guide")) == guides
    expect tab.count(css(".turned .guide")) == guides
  }

  wait_for_replay()
  tab.right_click(css(".upright .paper"))
  expect stroke_count(tab) == 8 and tab.is_disabled("Undo")
}

test "on the narrowest phone, the five tools are named, side by side, and big enough for a finger" {
  tab = open_blank_sheet()
  tab.resize(320, 640)
  names = tab.texts(css(".segmented button"))
  expect names == ["Pen", "Eraser", "Move", "Bend", "Trim"]
  expect not tab.overflows_horizontally(css("html, .segmented, .segmented button"))
  boxes = tab.bounding_boxes(css(".segmented button"))
  for i, name in names {
    expect boxes[i].width >= 44.0 and boxes[i].height >= 40.0 and boxes[i].y == boxes[0].y
    tab.tap(name)
    expect tab.texts(css(".segmented [aria-pressed=true]")) == [name]
  }
}

test "on a laptop, the toolbar is one row even with the button for a close-up" {
  tab = open_blank_sheet()
  tab.resize(1260, 800)
  before = tab.bounding_box(css(".toolbar"))
  pair(tab, "wwwwwwww", "mmmmmmmm")
  expect tab.is_visible("Close up") and tab.bounding_box(css(".toolbar")) == before
  expect before.height < 45.0
}
