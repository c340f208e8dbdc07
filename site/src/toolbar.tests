import test_tabs { css }
import ./helpers {
  clumsy_w, drag, draw_in, ink, open_blank_sheet, pair, point, scores, stroke_count,
  wait_for_replay, words_shown,
}

with test_tabs

test "undo and redo go a stroke at a time, by button or by key" {
  tab = open_blank_sheet()
  drag(tab, :upright, [(3000, 0), (3000, 500)])
  drag(tab, :turned, [(3500, 0), (3500, 500)])
  both = ink(tab, :upright)
  tab.click("Undo")
  expect stroke_count(tab) == 1 and ink(tab, :upright)[0].passes(3000, 500)
  tab.press("ctrl+z")
  expect stroke_count(tab, side: :turned) == 0

  tab.press("ctrl+shift+z")
  tab.click("Redo")
  expect ink(tab, :upright) == both and tab.is_disabled("Redo")
}

test "undo brings back earlier words with their ink, even from a longer design's last pairing" {
  tab = open_blank_sheet()
  draw_in(tab, 1, clumsy_w)
  before = ink(tab, :upright)
  pair(tab, "sooooos", "")
  tab.click(css(".upright .score:last-of-type"))
  tab.click("Undo")
  expect words_shown(tab) == "away/home" and tab.value("Second word") == "home"
  expect ink(tab, :upright) == before
}

test "one sweep of the eraser takes the strokes that it crosses, as one step" {
  tab = open_blank_sheet()
  for x in [2800, 3200, 3800] { drag(tab, :upright, [(x, -300), (x, 300)]) }
  tab.press("e")
  drag(tab, :turned, [(-2600, 0), (-3400, 0)])
  expect stroke_count(tab) == 1 and ink(tab, :upright)[0].passes(3800, 0)

  // A sweep that touches nothing isn't a step.
  drag(tab, :upright, [(0, 0), (500, 0)])
  tab.click("Undo")
  expect stroke_count(tab) == 3
}

test "Escape drops a stroke that's under way, and other keys wait for it" {
  tab = open_blank_sheet()
  drag(tab, :upright, [(3000, 0)])
  before = ink(tab, :upright)
  point(tab, :upright, 0, 0)
  tab.pointer_down()
  point(tab, :upright, 300, 300)
  tab.press("ctrl+z")
  expect stroke_count(tab) == 2
  tab.press("escape")
  point(tab, :upright, 600, 300)
  tab.pointer_up()
  expect ink(tab, :upright) == before
}

test "a second finger doesn't disturb a stroke, and a canceled touch leaves nothing" {
  tab = open_blank_sheet()
  paper = css(".upright .paper")
  tab.finger_down(paper, 3000.0, -400.0)
  tab.finger_down(paper, -3000.0, 0.0, finger: 2)
  tab.finger_move(paper, -3000.0, 400.0, finger: 2)
  tab.finger_up(finger: 2)
  tab.finger_move(paper, 3000.0, 400.0)
  tab.finger_up()
  [stroke] = ink(tab, :upright) else panic("there's one stroke")
  expect stroke.passes(3000, 400) and stroke.corners().all(corner => corner.0 > 2800)

  tab.finger_down(paper, 0.0, 0.0)
  tab.finger_move(paper, 0.0, 400.0)
  tab.cancel_touch()
  expect stroke_count(tab) == 1
}

test "sketching the rest leaves a drawn pairing as it is" {
  tab = open_blank_sheet()
  draw_in(tab, 1, clumsy_w)
  mine = ink(tab, :upright)[0]
  tab.click("Sketch the rest")
  wait_for_replay()
  expect ink(tab, :upright).has(mine) and tab.is_disabled("Sketch the rest")
  expect scores(tab, :turned).all(score => score.ends_with("%"))

  tab.click("Clear the ink")
  expect stroke_count(tab) == 0 and tab.is_disabled("Clear the ink")
}

test "the nib and the guides change both views, and typing a word presses no tool's key" {
  tab = open_blank_sheet()
  tab.type("Nib", "Fine liner")
  expect tab.attribute(css(".turned .paper .ink"), "stroke-width") == "58"
  tab.press_in("First word", "g")
  expect tab.count(css(".guide")) == 4
  tab.click("Guides")
  expect tab.count(css(".guide")) == 0
}

test "a mouse takes over from a resting finger, and only its line is added" {
  tab = open_blank_sheet()
  paper = css(".upright .paper")
  tab.finger_down(paper, -3000.0, -400.0)
  tab.finger_move(paper, -3000.0, 400.0)
  drag(tab, :upright, [(3000, -400), (3000, 400)])
  tab.finger_up()
  expect stroke_count(tab) == 1 and ink(tab, :upright)[0].passes(3000, 400)
  expect ink(tab, :upright)[0].corners().all(corner => corner.0 > 2800)

  tab.click("Undo")
  expect stroke_count(tab) == 0
}

// A finger comes down before the mouse or after it, and leaves during the mouse's stroke or after
// it.
table Rest        | comes_first: Bool | leaves_first: Bool {
  around          | true              | false
  before_and_into | true              | true
  inside          | false             | true
  into_and_after  | false             | false
}

test "with either tool, the mouse does just what it would alone, whatever a finger does" {
  set_time_limit(120s)
  tab = open_blank_sheet()
  for x in [-3000, 3000] { drag(tab, :upright, [(x, 0)]) }
  dots = ink(tab, :upright)
  tab.click(each("Pen", "Eraser"))
  drag(tab, :upright, [(3000, -400), (3000, 0), (3000, 400)])
  alone = ink(tab, :upright)
  tab.click("Undo")
  expect alone != dots

  // The finger goes over the first dot, and the mouse over the second.
  paper = css(".turned .paper")
  for rest in Rest.all {
    if rest.comes_first {
      tab.finger_down(paper, 3000.0, -400.0)
      tab.finger_move(paper, 3000.0, 100.0)
    }

    point(tab, :upright, 3000, -400)
    tab.pointer_down()
    if not rest.comes_first { tab.finger_down(paper, 3000.0, -400.0) }
    point(tab, :upright, 3000, 0)
    tab.finger_move(paper, 3000.0, 400.0)
    if rest.leaves_first { tab.finger_up() }
    point(tab, :upright, 3000, 400)
    tab.pointer_up()
    if not rest.leaves_first {
      tab.finger_move(paper, 3000.0, -400.0)
      tab.finger_up()
    }

    expect ink(tab, :upright) == alone
    tab.click("Undo")
    expect ink(tab, :upright) == dots
  }
}

test "a mouse that presses a button also drops a finger's stroke" {
  tab = open_blank_sheet()
  tab.finger_down(css(".upright .paper"), -3000.0, -400.0)
  tab.finger_move(css(".upright .paper"), -3000.0, 400.0)
  expect stroke_count(tab) == 1
  tab.click("Eraser")
  tab.finger_up()
  expect stroke_count(tab) == 0
}

test "on the narrowest phone, the five tools are named, side by side, and big enough for a finger" {
  tab = open_blank_sheet()
  tab.resize(320, 640)
  names = tab.texts(css(".segmented button"))
  expect names == ["Pen", "Eraser", "Move", "Bend", "Trim"]
  expect not tab.overflows_horizontally(css("html, .segmented, .segmented button"))
  boxes = tab.bounding_boxes(css(".segmented button"))
  for i, name in names {
    expect boxes[i].width >= 44.0 and boxes[i].height >= 40.0 and boxes[i].y == boxes[0].y
    tab.tap(name)
    expect tab.texts(css(".segmented [aria-pressed=true]")) == [name]
  }
}

test "on a laptop, the toolbar is one row even with the button for a close-up" {
  tab = open_blank_sheet()
  tab.resize(1260, 800)
  before = tab.bounding_box(css(".toolbar"))
  pair(tab, "wwwwwwww", "mmmmmmmm")
  expect tab.is_visible("Close up") and tab.bounding_box(css(".toolbar")) == before
  expect before.height < 45.0
}
