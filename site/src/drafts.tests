import test_tabs { BrowserTab, css, open_tab, wait }
import ./helpers { clumsy_w, draw_in, ink, ink_in, pair, words_shown }

with test_tabs

fn titles(tab: BrowserTab, list: Str = ".drafts") -> List<Text> {
  wait(100ms)
  tab.texts(css("{list} h3"))
}

fn settings(tab: BrowserTab) -> (Text, Text) {
  (tab.value("Nib"), tab.value("Pull toward a compromise"))
}

fn start_love_hate(tab: BrowserTab) {
  pair(tab, "love", "hate")
  tab.type("Nib", "Brush")
  tab.type("Pull toward a compromise", "2")
}

fn save(tab: BrowserTab) {
  tab.click("Check and save")
  tab.click(css(".review .primary"))
}

test "a drawing that an example replaced can be opened after a reload" {
  set_time_limit(120s)
  tab = open_tab("/")
  expect titles(tab) == []
  start_love_hate(tab)
  draw_in(tab, 1, clumsy_w)
  drawing = ink(tab, :upright)
  tab.click("storm / waves")
  tab.click("dear / idea")
  tab.reload()
  expect titles(tab) == ["love / hate"] and ink_in(tab, ".drafts") == drawing

  tab.type("Nib", "Fine liner")
  tab.type("Pull toward a compromise", "7")
  tab.click("Open the draft love / hate")
  expect words_shown(tab) == "love/hate" and ink(tab, :upright) == drawing
  expect settings(tab) == ("brush", "2") and titles(tab) == ["love / hate"]
  expect titles(tab, list: ".gallery") == []
}

test "a closed tab's drawing outlasts a change in an older tab, until it's saved" {
  (first, second) = (open_tab("/"), open_tab("/"))
  start_love_hate(second)
  second.click("Sketch this one")
  drawing = ink(second, :upright)
  second.close()
  first.type("Pull toward a compromise", "5")

  third = open_tab("/")
  expect titles(third) == ["love / hate"]
  third.click("Open the draft love / hate")
  expect ink(third, :upright) == drawing and settings(third) == ("brush", "2")
  save(third)
  for tab in [first, third] {
    expect titles(tab) == [] and titles(tab, list: ".gallery") == ["love / hate"]
  }
}

test "a drawing that's replaced from the gallery is a draft, and Undo brings it back whole" {
  tab = open_tab("/")
  save(tab)
  start_love_hate(tab)
  tab.click("Sketch the rest")
  tab.click("Open away / home")
  expect titles(tab) == ["love / hate"] and titles(tab, list: ".gallery") == ["away / home"]
  tab.click("Undo")
  expect words_shown(tab) == "love/hate" and settings(tab) == ("brush", "2")
}
