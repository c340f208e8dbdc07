import test_tabs { BrowserTab, css, open_tab }
import ./helpers {
  are_views_half_turn_apart, drag, edges, ink, open_blank_sheet, pair, set_pull, stroke_count,
}
import ./outlines { corners, numbers }

with test_tabs

test "a close-up centers both views on the selected pairing, and holds still while one draws" {
  tab = open_blank_sheet()
  expect not tab.is_visible("Close up")
  tab.resize(390, 844)
  tab.click("Close up")
  lines = edges(tab)
  center = (lines[0] + lines[1]) / 2
  view_box = "{center - 1700} -1200 3400 2400"
  expect tab.attribute(css(".upright .paper"), "viewBox") == view_box
  expect numbers(tab.attribute(css(".turned .paper"), "viewBox") else "")[0] == -center - 1700

  set_pull(tab, 0)
  drag(tab, :upright, [(center + 1000, -400), (center + 1000, 400)])
  expect ink(tab, :upright)[0].passes(center + 1000, 400) and are_views_half_turn_apart(tab)
  expect tab.attribute(css(".upright .paper"), "viewBox") == view_box
}

test "the longest words fit a phone" {
  set_time_limit(120s)
  tab = open_tab("/")
  tab.set_reduced_motion(true)
  tab.resize(360, 740)
  pair(tab, "wwwwwwmmmmmm", "extravagance")
  tab.click("Sketch the rest")
  expect not tab.overflows_horizontally(css("html"))
  tab.click("Check and save")
  expect not tab.overflows_horizontally(css("dialog"))
}

test "both views are in sight on a laptop" {
  (width, height) = each((1366, 680), (1280, 800), (1920, 950))
  tab = open_tab("/")
  tab.resize(width, height)
  paper = tab.bounding_box(css(".turned .paper"))
  expect paper.y + paper.height <= F64(height)
}

// How far to each side of the origin the upright view reaches.
fn reach(tab: BrowserTab) -> Int {
  -numbers(tab.attribute(css(".upright .paper"), "viewBox") else "")[0]
}

test "a flourish in the margin can still be seen and erased when the window gets narrower" {
  tab = open_blank_sheet()
  drag(tab, :upright, [(3000, 0), (3100, 300)])
  tab.resize(390, 844)
  expect reach(tab) >= 3090

  tab.click("Eraser")
  drag(tab, :upright, [(3000, 0)])
  expect stroke_count(tab) == 0
}

test "the views hold all the ink, whether the window, the words or a close-up put it far out" {
  tab = open_blank_sheet()
  set_pull(tab, 0)
  match each("window", "words", "close-up") {
    "window" => {
      drag(tab, :turned, [(4200, 0), (4200, 300)])
      tab.resize(700, 900)
    }
    "words" => {
      drag(tab, :upright, [(-4200, 0), (-4200, 300)])
      pair(tab, "awayooo", "ooohome")
    }
    else => {
      tab.resize(390, 844)
      tab.click("Close up")
      drag(tab, :upright, [(-3300, 0), (-3300, 300)])
      tab.click("Close up")
    }
  }

  pen_path = corners(tab.attribute(css(".upright .as-drawn"), "d") else "")
  expect stroke_count(tab) == 1 and pen_path.all(corner => corner.0.abs() <= reach(tab))
}
