import test_tabs { css, open_tab, wait }
import ./helpers {
  are_views_half_turn_apart, clumsy_w, draw_in, ink, open_blank_sheet, pair, scores, stroke_count,
  words_shown,
}

with test_tabs

test "a first visit shows an example that reads well both ways" {
  tab = open_tab("/")
  wait(4s)
  expect words_shown(tab) == "away/home" and tab.count(css(".score.is-clear")) == 8
  expect stroke_count(tab) >= 4 and are_views_half_turn_apart(tab) and tab.is_disabled("Undo")
}

test "the work is still there after a reload, and the slider can still let it go" {
  tab = open_blank_sheet()
  pair(tab, "wow", "mom")
  tab.type("Pull toward a compromise", "0")
  tab.type("Nib", "Brush")
  draw_in(tab, 2, clumsy_w)
  as_drawn = ink(tab, :upright)
  tab.type("Pull toward a compromise", "9")
  (pulled, pulled_scores) = (ink(tab, :upright), scores(tab, :turned))

  tab.reload()
  wait(4s)
  expect words_shown(tab) == "wow/mom" and tab.value("First word") == "wow"
  expect ink(tab, :upright) == pulled and scores(tab, :turned) == pulled_scores
  tab.type("Pull toward a compromise", "0")
  expect ink(tab, :upright) == as_drawn
}

test "what's undone stays undone after a reload" {
  tab = open_blank_sheet()
  pair(tab, "wow", "mom")
  tab.click("Undo")
  tab.reload()
  expect words_shown(tab) == "away/home" and stroke_count(tab) == 0
}

test "a damaged draft gives way to the example" {
  tab = open_tab("/")
  mismatched = `{"upright":"no","turned":"on","tiles":[],"pull":3,"nib":"fine"}`
  tab.store(:local, "draft", each("\{", mismatched))
  tab.reload()
  expect words_shown(tab) == "away/home"
}

test "drawing in one tab doesn't change another" {
  (first, second) = (open_blank_sheet(), open_tab("/"))
  pair(second, "wow", "mom")
  first.click("Sketch the rest")
  expect words_shown(first) == "away/home" and words_shown(second) == "wow/mom"
  expect stroke_count(second) == 0
}

test "a drawing is still there after a reload, though another tab has been touched since" {
  (first, second) = (open_blank_sheet(), open_tab("/"))
  first.click("Sketch this one")
  drawing = ink(first, :upright)
  second.type("Nib", "Brush")

  first.reload()
  wait(4s)
  expect drawing.size > 0 and ink(first, :upright) == drawing
}
