// Holding a pairing by hand, as the page shows it.
import test_tabs { css, open_tab }
import ./helpers {
  held, ink, ink_in, open_words, pair, percents, save, scores, set_pull, stroke_count, trace_guide,
  wait_for_replay,
}

with test_tabs

test "a held k keeps its scores at every notch, under new words and in the gallery" {
  set_time_limit(120s)
  tab = open_words("k", "c")
  tab.click("small k")
  tab.click("small c")
  _ = trace_guide(tab)
  set_pull(tab, 5)
  (shown, pulled) = (ink(tab, :upright), percents(tab))
  expect pulled == [76, 11]

  tab.click("Hold")
  for notch in reverse 0..=10 {
    set_pull(tab, notch)
    expect ink(tab, :upright) == shown and percents(tab) == pulled
  }

  tab.click("Hold")
  expect held(tab) == [] and percents(tab) == pulled
  tab.click("Undo")
  expect held(tab) == [0] and tab.is_checked("Hold")
  tab.click("Undo")
  expect percents(tab) == [100, 2] and not tab.is_checked("Hold")

  set_pull(tab, 5)
  tab.click("Hold")
  pair(tab, "ko", "oc")
  kept = ink(tab, :upright)
  expect held(tab) == [0]
  tab.click("Check and save")
  expect tab.texts(css(".proof.turned li"))
    .any(it => it.starts_with("c ") and it.ends_with("(11%)"))
  tab.click("Save anyway")
  tab.click("yeah")
  tab.reload()
  tab.click("Open ko / oc")
  expect ink(tab, :upright) == kept and held(tab) == [0]
}

test "an example with a held pairing is touched, so new words keep that ink and its hold" {
  tab = open_tab("/")
  pair(tab, "anna", "jane")
  tab.click("Undo")
  tab.click("Hold")
  pair(tab, "anna", "jane")
  expect scores(tab, :upright).map(score => score.ends_with("%")) == [true, false, false, false]
  expect stroke_count(tab) == 2 and held(tab) == [0]
}

test "holds are counted, and are there after a reload and in Recent drafts" {
  tab = open_tab("/")
  expect not tab.has_text(css("#corrected"), "held")
  tab.click("Next pairing")
  tab.click("Hold")
  expect tab.has_text(css("#corrected"), "1 pairing is held.")
  tab.click("Next pairing")
  tab.click("Hold")
  expect tab.has_text(css("#corrected"), "2 pairings are held.")
  expect tab.has_text(css("#gain"), "the slider leaves it alone")

  tab.reload()
  wait_for_replay()
  expect held(tab) == [1, 2] and tab.count(css(".drafts li")) == 1
  tab.click("yeah")
  expect held(tab) == []
  tab.click("Open the draft away / home")
  expect held(tab) == [1, 2]
}

test "a pairing that becomes blank is released, and can't be held" {
  tab = open_tab("/")
  tab.click("Hold")
  expect tab.is_checked("Hold") and not tab.is_disabled("Hold")
  tab.click(each("Clear this one", "Clear the ink"))
  expect held(tab) == [] and not tab.is_checked("Hold") and tab.is_disabled("Hold")
}

test "the keys still work while the checkbox has the focus" {
  tab = open_tab("/")
  tab.click("Hold")
  tab.press("e")
  tab.press("ctrl+z")
  expect held(tab) == [] and tab.attribute("Eraser", "aria-pressed") == "true"
}

test "only the two views mark a hold, and they do with the guides off" {
  tab = open_tab("/")
  tab.click("Check and save")
  tab.click("Download SVG")
  tab.click("Keep drawing")
  tab.click("Hold")
  tab.click("Guides")
  save(tab)
  tab.click("Check and save")
  tab.click("Download SVG")
  expect tab.count(css(".held")) == 2 and tab.count(css(".paper .held")) == 2
  expect ink_in(tab, ".gallery") == ink(tab, :upright)
  expect tab.downloads()[1].text() == tab.downloads()[0].text()
}
