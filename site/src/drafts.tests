import test_tabs { css, open_tab, wait }
import ./examples { ideas }
import ./helpers {
  clumsy_w, draw_in, ink, ink_in, pair, save, set_pull, settings, start_love_hate, titles,
  words_shown,
}

with test_tabs

test "a drawing that an example replaced can be opened after a reload" {
  set_time_limit(120s)
  tab = open_tab("/")
  expect titles(tab, ".drafts") == []
  start_love_hate(tab)
  draw_in(tab, 1, clumsy_w)
  drawing = ink(tab, :upright)
  tab.click("storm / waves")
  tab.click("dear / idea")
  tab.reload()
  expect titles(tab, ".drafts") == ["love / hate"] and ink_in(tab, ".drafts") == drawing

  tab.type("Nib", "Fine liner")
  set_pull(tab, 7)
  tab.click("Open the draft love / hate")
  expect words_shown(tab) == "love/hate" and ink(tab, :upright) == drawing
  expect settings(tab) == ("brush", "2") and titles(tab, ".drafts") == ["love / hate"]
  expect titles(tab, ".gallery") == []
}

test "a closed tab's drawing outlasts a change in an older tab, until it's saved" {
  (first, second) = (open_tab("/"), open_tab("/"))
  start_love_hate(second)
  second.click("Sketch this one")
  drawing = ink(second, :upright)
  second.close()
  set_pull(first, 5)

  third = open_tab("/")
  expect titles(third, ".drafts") == ["love / hate"]
  third.click("Open the draft love / hate")
  expect ink(third, :upright) == drawing and settings(third) == ("brush", "2")
  save(third)
  for tab in [first, third] {
    expect titles(tab, ".drafts") == [] and titles(tab, ".gallery") == ["love / hate"]
  }
}

test "a drawing that's replaced from the gallery is a draft, and Undo brings it back whole" {
  tab = open_tab("/")
  save(tab)
  start_love_hate(tab)
  tab.click("Sketch the rest")
  tab.click("Open away / home")
  expect titles(tab, ".drafts") == ["love / hate"] and titles(tab, ".gallery") == ["away / home"]
  tab.click("Undo")
  expect words_shown(tab) == "love/hate" and settings(tab) == ("brush", "2")
}

test "no example is a draft until its ink is changed, whatever its slider and its nib" {
  set_time_limit(120s)
  tab = open_tab("/")
  tab.type("Nib", "Brush")
  for (first, second) in ideas {
    tab.click(if first == second { first } else { "{first} / {second}" })
    tab.press_in("Pull toward a compromise", "left")
    tab.reload()
    expect titles(tab, ".drafts") == []
  }

  tab.click("Clear this one")
  expect titles(tab, ".drafts") == ["yeah"]
}

test "new words and another pairing leave a draft only if they remove ink, even of a twin" {
  tab = open_tab("/")
  pair(tab, "oo", "")
  tab.click("Sketch the rest")
  pair(tab, "ooo", "")
  expect titles(tab, ".drafts") == ["ooo"]
  pair(tab, "o", "")
  expect titles(tab, ".drafts") == ["o", "ooo"]

  pair(tab, "sun", "moon")
  tab.click("Sketch the rest")
  tab.click("Pair them another way")
  tab.click("s/on · u/o · n/m")
  expect titles(tab, ".drafts") == ["sun / moon", "sun / moon", "o", "ooo"]
}

test "redoing a replacement keeps what it replaces" {
  tab = open_tab("/")
  tab.click("Clear this one")
  tab.click("Clear the ink")
  tab.click("Undo")
  tab.type("Nib", "Brush")
  tab.click("Redo")
  expect titles(tab, ".drafts") == ["away / home", "away / home"]
  expect tab.attribute(css(".drafts li:first-child .ink"), "stroke-width") == "90"
}

test "the newest 20 are kept, and one that's pushed out doesn't come back" {
  set_time_limit(120s)
  tab = open_tab("/")
  letters = "abcdefghijklmnopqrstu".bytes.map(byte => "{Char(byte)}")
  for i, letter in letters {
    if i == 20 { expect titles(tab, ".drafts") == letters[..20].reversed() }
    pair(tab, letter, "")
    tab.click("Sketch this one")
  }

  tab.reload()
  expect titles(tab, ".drafts") == letters[1..].reversed()
  expect tab.is_visible("Your newest 20 unsaved designs are kept here, in this browser.")
  tab.click("Open the draft b")
  tab.click("Delete the draft k")
  expect titles(tab, ".drafts").join("") == "butsrqponmljihgfedc"
}

test "a draft that can't be read is counted, and left stored" {
  tab = open_tab("/")
  tab.store_file("drafts/damaged", "null")
  tab.reload()
  tab.click("Clear this one")
  expect titles(tab, ".drafts") == ["away / home"]
    and tab.stored_file("drafts/damaged")?.text() == "null"
  expect tab.has_text(css(".drafts"), "1 design couldn't be read.")
}

test "a design that the gallery couldn't store, or that's deleted from it, is still a draft" {
  tab = open_tab("/")
  tab.click("Clear this one")
  wait(1s)
  if each(true, false) {
    tab.set_storage_full(true)
    save(tab)
    tab.click("yeah")
    tab.reload()
  } else {
    save(tab)
    tab.click("Delete away / home")
  }

  expect titles(tab, ".drafts") == ["away / home"] and titles(tab, ".gallery") == []
}

test "the page says when there's no room for a draft, and stores it once there is" {
  tab = open_tab("/")
  tab.set_storage_full(true)
  tab.click("Clear this one")
  tab.click("yeah")
  wait(1s)
  expect tab.is_visible("Your changes couldn't be saved on this device.")
  expect tab.has_text(css(".drafts"), "There's no room to store your latest drafts")

  tab.set_storage_full(false)
  tab.click("Clear this one")
  wait(1s)
  expect not tab.has_text(css(".drafts"), "There's no room to store your latest drafts")
  tab.reload()
  expect titles(tab, ".drafts") == ["yeah", "away / home"]
}
