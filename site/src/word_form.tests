import test_tabs { css, open_tab, role, wait }
import ./helpers {
  ink, open_blank_sheet, pair, scores, sheet, stroke_count, wait_for_replay, words_shown,
}

with test_tabs

test "two words of different lengths are paired, with every letter in order" {
  tab = open_blank_sheet()
  pair(tab, " Zoë", "Amelia")
  expect words_shown(tab) == "zoe/amelia"
  expect tab.value("First word") == "zoe"

  // Three pairings have four edges, and the first has both the z and the end of the other word.
  expect tab.count(css(".upright .edge")) == 4
  expect tab.texts(css(".score[aria-pressed=true] b")) == ["z", "i", "a"]
}

test "one word is paired with itself" {
  tab = open_blank_sheet()
  pair(tab, "swims", "")
  expect words_shown(tab) == "swims/swims" and tab.value("Second word") == "swims"
}

test "words that can't be paired get advice, and leave the design alone" {
  tab = open_blank_sheet()
  pair(tab, "up", "under")
  expect tab.has_text(role(:alert), "2 letters can't be paired with 5")
  pair(tab, "r2d2", "robot")
  expect tab.texts(role(:alert)) == ["There's no skeleton for “2”. Use the letters A to Z."]
  expect words_shown(tab) == "away/home" and tab.value("First word") == "r2d2"

  pair(tab, "away", "home")
  expect tab.count(role(:alert)) == 0
}

test "a word that's too long, or no word at all, gets advice and leaves the ink alone" {
  tab = open_tab("/")
  pair(tab, "extravagances", "extravagance")
  expect tab.texts(role(:alert)) == ["Keep each word to 12 letters."]
  pair(tab, " ", " ")
  expect tab.texts(role(:alert)) == ["Type a word to begin."]
  expect sheet(tab) == "away/home: 8"
}

test "an example is sketched, and once it's touched, new words keep the pairings that they share" {
  tab = open_blank_sheet()
  tab.click("yeah")
  wait_for_replay()
  expect words_shown(tab) == "yeah/yeah" and tab.value("First word") == "yeah"
  expect scores(tab, :upright).all(score => score.ends_with("%"))

  tab.click("Previous pairing")
  tab.click("Clear this one")
  pair(tab, "yes", "sah")
  expect scores(tab, :upright).map(score => score.ends_with("%")) == [true, true, false]
}

test "new words over an untouched example start blank, and Undo brings it back" {
  tab = open_tab("/")
  (first, second) = each(("anna", "jane"), ("yes", "sah"))
  if first == "yes" { tab.click("yeah") }
  if each(false, true) { tab.reload() }
  wait_for_replay()
  example = ink(tab, :upright)

  pair(tab, first, second)
  wait(1s)
  expect words_shown(tab) == "{first}/{second}" and stroke_count(tab) == 0
  expect tab.count(css(".drafts li")) == 0
  tab.click("Undo")
  expect example != [] and ink(tab, :upright) == example
}

test "every example can be sketched" {
  set_time_limit(120s)
  idea = each(ideas)
  tab = open_blank_sheet()
  tab.set_reduced_motion(true)
  tab.click(if idea.0 == idea.1 { idea.0 } else { "{idea.0} / {idea.1}" })
  expect words_shown(tab) == "{idea.0}/{idea.1}" and stroke_count(tab) >= 4
}
