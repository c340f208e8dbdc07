import test_tabs { BoundingBox, BrowserTab, css, open_tab }
import ./helpers { drag, open_blank_sheet, pair, point, stroke_count }
import ./outlines { corners, numbers, passes }

with test_tabs

fn drawn_by(tab: BrowserTab, selector: Str) -> List<(Int, Int)> {
  corners(tab.attribute(css(selector), "d") else panic("that isn't a path"))
}

test "each view has its own word's guides the right way up, and the other's upside down" {
  tab = open_blank_sheet()
  pair(tab, "b", "o")
  tab.click("small b")
  tab.click("round o")

  // Only the b has an ascender, which is on its left.
  expect passes(drawn_by(tab, ".upright .guide.of-upright:not(.inverted)"), -350, -1050)
  expect passes(drawn_by(tab, ".turned .guide.of-upright.inverted"), 350, 1050)
  for selector in [
    ".upright .guide.of-turned.inverted",
    ".turned .guide.of-turned:not(.inverted)",
  ] {
    expect drawn_by(tab, selector).all(place => place.1.abs() <= 500)
  }
}

test "the lines between pairings are turned with the ink" {
  tab = open_tab("/")
  [upright, turned] = ["upright", "turned"].map(side => {
    path = tab.attribute(css(".{side} .edge:nth-child(4)"), "d") else ""
    numbers(path.cut(' ').0)[0]
  }) else panic("there are two views")

  expect upright < -1000 and turned == -upright
}

test "the second pen is opposite the first, and upside down" {
  tab = open_blank_sheet()
  point(tab, :turned, 0, 0)
  point(tab, :turned, 2000, 600)
  [x, y, angle] = pen_place(tab, "turned") else panic("a pen has a place and an angle")
  expect (x - 2000).abs() < 15 and (y - 600).abs() < 15
  expect pen_place(tab, "upright") == [-x, -y, angle + 180]
}

fn pen_place(tab: BrowserTab, side: Str) -> List<Int> {
  transform = tab.attribute(css(".{side} .pen"), "transform") else ""
  numbers(transform.replace("translate(", "").replace("rotate(", "").replace(")", ""))
}

test "a faint line stays where the pen went, when a correction moves the ink" {
  tab = open_blank_sheet()
  pair(tab, "l", "")
  drag(tab, :upright, [(-130, -700), (130, 700)])
  expect tab.has_text(css("#corrected"), "Corrected 1 of 1")
  expect drawn_by(tab, ".upright .as-drawn")
    .any(place => (place.0 + 130).abs() < 15 and (place.1 + 700).abs() < 15)
}

test "a stroke ends when the window is left, and doesn't follow the pointer afterward" {
  tab = open_blank_sheet()
  point(tab, :upright, 3000, -400)
  tab.pointer_down()
  point(tab, :upright, 3000, 400)
  tab.hide()
  tab.show()
  point(tab, :upright, 3800, 400)
  expect stroke_count(tab) == 1
    and not passes(drawn_by(tab, ".upright .paper .ink path"), 3800, 400)
}

test "the turned view holds still under the pen as a narrow letter gets its score" {
  tab = open_blank_sheet()
  pair(tab, "oll", "llo")
  before = tab.bounding_box(css(".turned .paper"))
  point(tab, :turned, -690, -900)
  tab.pointer_down()
  point(tab, :turned, -690, 900)
  expect tab.bounding_box(css(".turned .paper")) == before
}

test "ink and scores move neither view, at any width of window" {
  set_time_limit(120s)
  tab = open_blank_sheet()
  tab.set_reduced_motion(true)
  pair(tab, each("oll", "swims", "illimitable"), "")
  tab.click("Sketch the rest")
  for width in 320..=1400 by 120 {
    tab.resize(width, 1600)
    inked = tab.bounding_boxes(css(".paper"))
    tab.click("Clear the ink")
    expect tab.bounding_boxes(css(".paper")) == inked
    tab.click("Undo")
  }
}

// Each score's text fits its own box, which is in sight, and has clear space to each side.
fn expect_scores_apart(tab: BrowserTab) {
  expect not tab.overflows_horizontally(css(".scores, .score, .score span"))
  boxes = tab.bounding_boxes(css(".score span"))
  for i, box in boxes {
    widened = BoundingBox { ..box, x: box.x - 3.0, width: box.width + 6.0 }
    expect box.height >= 14.0 and not boxes[..i].any(other => other.overlaps(widened))
  }
}

test "twelve full scores stay apart on a phone" {
  set_time_limit(120s)
  tab = open_blank_sheet()
  tab.set_reduced_motion(true)
  tab.resize(390, 844)
  pair(tab, "oooooooooooo", "")
  tab.click("Sketch the rest")
  expect tab.texts(css(".turned .score span")) == List.filled(12, Text("100%"))
  expect_scores_apart(tab)
}

test "the scores stay apart and in sight, for wide and narrow letters in any window" {
  set_time_limit(120s)
  tab = open_blank_sheet()
  tab.set_reduced_motion(true)
  (first, second) = each(("zoo", "ooz"), ("illimitable", "loom oil"), ("oooooooooooo", "oooooo"))
  pair(tab, first, second)
  tab.click("Sketch the rest")
  for width in [320, 390, 480, 599, 600, 768, 900, 1400] {
    tab.resize(width, 1600)
    expect_scores_apart(tab)
  }
}
