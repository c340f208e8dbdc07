import test_tabs { css, open_tab, role, wait }
import ./helpers {
  draw_in, edges, ink_in, open_blank_sheet, pair, percent_of, scores, set_pull, wait_for_replay,
  z_corners,
}
import ./nib { Nib }

with test_tabs

test "a blank sheet can't be saved" { expect open_blank_sheet().is_disabled("Check and save") }

test "a design that reads well has nothing highlighted" {
  tab = open_tab("/")
  tab.click("Check and save")
  expect tab.is_visible("It reads both ways up") and tab.count(css(".proof .highlight")) == 0
  expect tab.is_visible("Save to gallery")
}

test "an example with one weak letter says which, and what it looks like" {
  tab = open_tab("/")
  tab.click("storm / waves")
  tab.click("Check and save")
  expect tab.texts(css(".review h2")) == ["One letter is weak"]
  expect tab.texts(css(".proof li")) == ["t looks more like “a” (68%)"]
  expect tab.texts(css(".review .primary")) == ["Save anyway"]
}

test "the review's pictures are the two views" {
  tab = open_tab("/")
  wait_for_replay()
  tab.click("Check and save")
  for side in Side.all {
    shown = helpers.ink(tab, side)
    expect shown.size == 8 and ink_in(tab, ".proof.{side.name}") == shown
  }
}

test "weak and missing letters are highlighted before saving, and lead back to their pairing" {
  tab = open_blank_sheet()
  pair(tab, "zoz", "noz")
  set_pull(tab, 0)
  for pairing in [0, 2] { draw_in(tab, pairing, z_corners()) }
  (lines, n) = (edges(tab), percent_of(tab, :turned, 0))

  tab.click("Check and save")
  expect tab.is_visible("3 letters are weak") and tab.is_visible("Save anyway")
  expect tab.texts(css(".proof.upright li")) == ["o isn't drawn yet"]
  expect tab.texts(css(".proof.turned li")) == ["n looks more like “z” ({n}%)", "o isn't drawn yet"]
  expect tab.attribute(css(".proof.upright .highlight"), "x") == "{lines[1] + 20}"
  expect tab.attribute(css(".proof.turned .highlight:first-of-type"), "x") == "{-lines[3] + 20}"

  tab.click(css(".proof.upright li button"))
  expect tab.count(role(:dialog)) == 0 and tab.is_visible("Pairing 2 of 3")
}

test "the download has the strokes that are shown, with their corrections and their nib" {
  tab = open_blank_sheet()
  tab.type("Nib", "Brush")
  draw_in(tab, 2, [(-250, -400), (-300, 400), (250, 400), (250, -400), (-250, -400)])
  expect tab.has_text(css("#corrected"), "Corrected 1 of 1")
  shown = tab.attribute(css(".upright .paper .ink path"), "d") else panic("a stroke is shown")

  tab.click("Check and save")
  tab.click("Download SVG")
  [file] = tab.downloads() else panic("there's one download")
  expect file.name == "away-home.svg"
  paint = `stroke-width="90" stroke-linejoin="round" stroke-linecap="round"`
  expect file.text().contains("{paint}><path d=\"{shown}\"/></g>")
}

// These are all of SVG's ways to change how a shape is painted, apart from its color.
const paint_attributes: List<Text> = [
  "fill-opacity", "fill-rule", "opacity", "paint-order", "stroke-dasharray", "stroke-dashoffset",
  "stroke-linecap", "stroke-linejoin", "stroke-miterlimit", "stroke-opacity", "stroke-width",
  "transform", "vector-effect",
]

test "the download paints its outlines in the same way as the review, with any nib" {
  nib = each(Nib.all)
  tab = open_tab("/")
  tab.type("Nib", nib.label)
  tab.click("Check and save")
  tab.click("Download SVG")
  file = tab.downloads()[0].text()
  for name in paint_attributes {
    in_file = file.cut_text(" {name}=\"").1.map(rest => Text(rest.cut('"').0))
    expect in_file == tab.attribute(css(".proof.upright .ink"), name)
  }
}

test "on a small phone, the review opens with its first weak letter in sight" {
  set_time_limit(120s)
  tab = open_blank_sheet()
  tab.resize(375, 550)
  pair(tab, "lollipop", "")
  tab.click("Sketch this one")
  tab.click("Check and save")
  wait(2s)
  expect tab.bounding_box(css(".proof.upright .highlight:first-of-type")).y >= 0.0
}

test "in any window, a review with weak letters opens at its heading and its first picture" {
  set_time_limit(120s)
  tab = open_blank_sheet()
  tab.set_reduced_motion(true)
  pair(tab, each("lo", "lollipop"), "")
  tab.click("Sketch this one")
  for (width, height) in [
    (320, 450), (375, 550), (740, 300), (768, 950), (1280, 400), (1280, 800),
  ] {
    tab.resize(width, height)
    tab.click("Check and save")
    window = tab.bounding_box(role(:dialog))
    for box in [tab.bounding_box(css(".review h2")), tab.bounding_box(css(".proof.upright svg"))] {
      expect window.y <= box.y and box.y + box.height <= window.y + window.height
    }

    tab.press("escape")
  }
}

test "Enter saves a design that reads well, but doesn't skip past weak letters" {
  tab = open_tab("/")
  tab.click("Check and save")
  expect tab.is_focused("Save to gallery")
  tab.press("escape")

  tab.click("Clear this one")
  tab.click("Check and save")
  tab.press("enter")
  expect tab.is_visible("2 letters are weak")
  tab.press("tab")
  expect tab.is_focused(css(".proof.upright li button"))
}

test "a z that's drawn in the margin is out of place once letters are put before it" {
  set_time_limit(120s)
  left = each(3000, 1100)
  tab = open_blank_sheet()
  tab.set_reduced_motion(true)
  pair(tab, "zo", "oz")
  draw_in(tab, 0, z_corners(center: -left))
  expect scores(tab, :upright)[0] == "z 100%" and tab.count(css(".highlight")) == 0

  pair(tab, "sszo", "ozss")
  tab.click("Sketch the rest")
  lines = edges(tab)
  expect scores(tab, :upright)[2] == "z 100%" and scores(tab, :turned)[1] == "z 100%"
  tab.click("Check and save")
  expect tab.is_visible("2 letters are out of place") and tab.is_visible("Save anyway")
  for (side, x) in [("upright", lines[2] + 20), ("turned", -lines[3] + 20)] {
    expect tab.texts(css(".proof.{side} li")) == ["z is out of place"]
    expect tab.attribute(css(".proof.{side} .highlight"), "x") == "{x}"
    expect tab.attribute(css(".{side} .paper .highlight"), "x") == "{x}"
  }

  expect tab.texts(css(".score.is-out-of-place b")) == ["z", "z"]
  tab.click(css(".proof.turned li button"))
  tab.click("Clear this one")
  tab.click("Sketch this one")
  tab.click("Check and save")
  expect tab.is_visible("It reads both ways up") and tab.count(css(".highlight")) == 0
}

test "the heading counts weak letters and those that are out of place apart" {
  tab = open_blank_sheet()
  pair(tab, "z", "")
  draw_in(tab, 0, z_corners(center: 3000))
  pair(tab, "zoo", "ooz")
  tab.click("Check and save")
  expect tab.texts(css(".review h2")) == ["4 letters are weak, and 2 are out of place"]
}
