import test_tabs { css, open_tab }
import ./helpers {
  Change, are_views_half_turn_apart, make, save, scores_and_settings, stroke_count, wait_for_replay,
  words_shown,
}

with test_tabs

test "a first visit shows an example that reads well both ways" {
  tab = open_tab("/")
  wait_for_replay()
  expect words_shown(tab) == "away/home" and tab.count(css(".score.is-clear")) == 8
  expect stroke_count(tab) >= 4 and are_views_half_turn_apart(tab) and tab.is_disabled("Undo")
}

test "Undo and Redo move the slider and the nib only across Open, even of the same ink" {
  set_time_limit(120s)
  tab = open_tab("/")
  save(tab, button: "Save to gallery")
  saved = scores_and_settings(tab)
  is_same_ink = each(true, false)
  if not is_same_ink { make(tab, :ink) }
  make(tab, each(Change.pull, :nib))
  mine = scores_and_settings(tab)

  tab.click("Open away / home")
  make(tab, :ink)
  make(tab, :nib)
  tab.click("Undo")
  expect scores_and_settings(tab) == (saved.0, saved.1, "brush")
  tab.click("Undo")
  expect scores_and_settings(tab) == mine and tab.is_disabled("Undo") == is_same_ink
  tab.click("Redo")
  expect scores_and_settings(tab) == (saved.0, saved.1, "brush")
  make(tab, :nib)
  tab.click("Redo")
  expect tab.value("Nib") == "fine"
}
