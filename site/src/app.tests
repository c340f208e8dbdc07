import test_tabs { css, open_tab }
import ./helpers {
  are_views_half_turn_apart, clumsy_w, draw_in, edges, ink, open_blank_sheet, pair, percent_of,
  percents, point, scores, set_pull, titles, words_shown,
}

with test_tabs

test "the README's first ambigram is made, saved and downloaded as it says" {
  tab = open_tab("/")
  pair(tab, "mom", "wow")
  tab.click("Sketch the rest")
  expect words_shown(tab) == "mom/wow" and percents(tab).min() == 97
  tab.click("Check and save")
  expect tab.is_visible("It reads both ways up")
  tab.click("Save to gallery")
  expect titles(tab, ".gallery") == ["mom / wow"]
  tab.click("Download mom / wow")
  expect tab.downloads().map(file => copy file.name) == ["mom-wow.svg"]
}

test "ink is scored as one letter of each word, from opposite ends" {
  tab = open_blank_sheet()
  expect scores(tab, :upright) == ["a –", "w –", "a –", "y –"]
  draw_in(tab, 1, clumsy_w)
  expect scores(tab, :upright).map(score => score.ends_with("%")) == [false, true, false, false]
  expect scores(tab, :turned).map(score => score.ends_with("%")) == [false, false, true, false]
  expect scores(tab, :turned)[2].starts_with("m ")
}

test "the slider pulls the strokes to read better, and lets them go again" {
  tab = open_blank_sheet()
  set_pull(tab, 0)
  draw_in(tab, 1, clumsy_w)
  as_drawn = ink(tab, :upright)
  before = min(percent_of(tab, :upright, 1), percent_of(tab, :turned, 2))

  set_pull(tab, 10)
  expect tab.texts(css("output")) == ["100%"]
  expect tab.has_text(css("#corrected"), "Corrected 1 of 1 pairing.")
  expect ink(tab, :upright) != as_drawn and are_views_half_turn_apart(tab)
  expect min(percent_of(tab, :upright, 1), percent_of(tab, :turned, 2)) >= before + 10

  set_pull(tab, 0)
  expect ink(tab, :upright) == as_drawn
}

test "a weak letter is highlighted where it lies in each view, even before the pen lifts" {
  tab = open_blank_sheet()
  lines = edges(tab)
  point(tab, :upright, lines[0] + 200, 0)
  tab.pointer_down()
  point(tab, :upright, lines[1] - 200, 0)
  expect tab.texts(css(".score.is-weak b")) == ["a", "e"]
  expect tab.attribute(css(".upright .highlight"), "x") == "{lines[0] + 20}"
  expect tab.attribute(css(".turned .highlight"), "x") == "{-lines[1] + 20}"
}

test "whatever is clicked or typed, the views agree and spell the two words" {
  set_time_limit(120s)
  tab = open_blank_sheet()
  tab.set_reduced_motion(true)
  tab.click("Sketch the rest")
  for _ in 0..6 {
    tab.run_random_steps(15)
    expect are_views_half_turn_apart(tab)
    for side in ["upright", "turned"] {
      expect tab.texts(css(".{side} h2 b")).join("") == tab.texts(css(".{side} .score b")).join("")
    }
  }
}
