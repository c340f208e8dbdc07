import test_tabs { css }
import ./helpers {
  clumsy_w, draw_in, open_blank_sheet, pair, percent_of, scores, set_pull, stroke_count,
  words_shown, z_corners,
}

with test_tabs

test "a letter of either word selects its pairing, and the arrows go round" {
  tab = open_blank_sheet()
  tab.click(css(".turned .score:first-of-type"))
  expect tab.is_visible("Pairing 4 of 4") and tab.texts(css(".letter b")) == ["y", "h"]
  tab.click("Next pairing")
  expect tab.texts(css(".letter b")) == ["a", "e"]
  tab.click("Previous pairing")
  tab.click("Previous pairing")
  expect tab.texts(css(".letter b")) == ["a", "o"]
}

test "the panel follows the pen, and says what the pull has done for the weaker reading" {
  tab = open_blank_sheet()
  set_pull(tab, 0)
  draw_in(tab, 1, clumsy_w)
  before = min(percent_of(tab, :upright, 1), percent_of(tab, :turned, 2))
  expect tab.texts(css("#gain")) == ["Its weaker reading is {before}%, as drawn."]

  set_pull(tab, 8)
  (w, m) = (percent_of(tab, :upright, 1), percent_of(tab, :turned, 2))
  expect tab.texts(css(".figure")) == ["{w}%", "{m}%"]
  expect tab.texts(css("#gain"))
    == ["The pull lifts its weaker reading from {before}% to {min(w, m)}%."]
}

test "a letter that looks like another is told so" {
  tab = open_blank_sheet()
  set_pull(tab, 0)
  draw_in(tab, 2, z_corners())
  expect tab.texts(css(".letter p span:first-child"))
    == ["a looks more like “z”", "o looks more like “z”"]
}

test "ink that can't be improved is left as it was drawn" {
  tab = open_blank_sheet()
  pair(tab, "z", "")
  draw_in(tab, 0, z_corners())
  expect tab.texts(css("#gain")) == ["No correction helped, so it's just as it was drawn."]
  expect tab.has_text(css("#corrected"), "Corrected 0 of 1 pairing.")
}

test "one pairing can be sketched, given another form, and cleared" {
  tab = open_blank_sheet()
  pair(tab, "un", "")
  tab.click("Sketch this one")
  expect scores(tab, :upright).map(score => score.ends_with("%")) == [true, false]
  expect stroke_count(tab) == 2

  tab.click("arched n")
  tab.click("capital u")
  expect tab.attribute("capital u", "aria-pressed") == "true" and stroke_count(tab) == 1
  tab.click("Clear this one")
  expect stroke_count(tab) == 0
}

test "the same words can be paired another way" {
  tab = open_blank_sheet()
  pair(tab, "sun", "moon")
  tab.click("Pair them another way")
  expect tab.texts(css("[role=option]")).sorted()
    == ["s/n · u/o · n/mo", "s/n · u/oo · n/m", "s/on · u/o · n/m"]
  tab.click("s/on · u/o · n/m")
  expect words_shown(tab) == "sun/moon" and tab.texts(css(".letter b")) == ["s", "o", "n"]
}

test "a pairing that's left as it was keeps its ink, when the words are paired another way" {
  tab = open_blank_sheet()
  pair(tab, "level", "")
  tab.click("Previous pairing")
  tab.click("Sketch this one")
  tab.click("Pair them another way")
  tab.click("le/l · v/ve · e/e · l/l")
  expect scores(tab, :upright).map(it => it.ends_with("%")) == [false, false, false, false, true]
}
