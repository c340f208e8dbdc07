import json
import test_tabs { css, open_blank_tab, open_tab, wait }
import ./helpers {
  cards, duplicate, held, save, scores, settings, sheet, sketch_love_hate, start_love_hate,
  stroke_count, titles, unloaded_copy, words_shown,
}
import ./layout { layout_of }
import ./recent { Draft }
import ./saved { Saved, SavedTile, pack }

with test_tabs

test "a deleted draft stays deleted, after a reload and in a new tab, but stays on the sheet" {
  tab = open_tab("/")
  start_love_hate(tab)
  tab.click("Sketch this one")
  tab.click("Delete the draft love / hate")
  tab.reload()
  expect titles(tab, ".drafts") == [] and words_shown(tab) == "love/hate"
  expect titles(open_tab("/"), ".drafts") == []
}

const both_versions: List<Text> = ["love / hate: 7", "love / hate: 10"]

test "a tab that was never edited keeps its drawing and its draft through a reload" {
  first = open_tab("/")
  sketch_love_hate(first)
  second = open_tab("/")
  first.click("Clear this one")
  first.close()
  second.reload()
  expect sheet(second) == "love/hate: 10" and cards(second, ".drafts") == both_versions
  second.close()
  expect cards(open_tab("/"), ".drafts") == both_versions
}

test "a reload keeps the opening example, and on a later visit a design whose draft was deleted" {
  (first, second) = (open_tab("/"), open_tab("/"))
  sketch_love_hate(second)
  first.reload()
  expect sheet(first) == "away/home: 8" and titles(first, ".drafts") == ["love / hate"]
  for tab in [first, second] { tab.close() }

  later = open_tab("/")
  expect sheet(later) == "love/hate: 10"
  later.click("Delete the draft love / hate")
  later.reload()
  expect sheet(later) == "love/hate: 10" and titles(later, ".drafts") == []
}

test "a tab that was duplicated doesn't overwrite the other's work" {
  first = open_tab("/")
  start_love_hate(first)
  first.click("Sketch this one")
  wait(1s)
  second = duplicate(first)
  first.type("Nib", "Fine liner")
  second.click("Sketch the rest")
  expect titles(first, ".drafts") == ["love / hate", "love / hate"]
}

test "a change in a duplicated tab, or in the first, leaves the other's draft" {
  first = open_tab("/")
  sketch_love_hate(first)
  wait(1s)
  tabs = [first, duplicate(first)]
  tabs[each(1, 0)].click("Clear this one")
  expect cards(first, ".drafts") == both_versions
  for tab in tabs { tab.close() }
  expect cards(open_tab("/"), ".drafts") == both_versions
}

test "a duplicate of a duplicate has a draft of its own too, and reloads change nothing" {
  set_time_limit(120s)
  first = open_tab("/")
  sketch_love_hate(first)
  second = duplicate(first)
  second.click("Clear this one")
  third = duplicate(second)
  third.click("Next pairing")
  third.click("Clear this one")
  all_three = ["love / hate: 4"] + both_versions
  expect cards(third, ".drafts") == all_three

  tabs = [first, second, third]
  for tab in tabs { tab.reload() }
  expect tabs.map(tab => sheet(tab)) == ["love/hate: 10", "love/hate: 7", "love/hate: 4"]
  for tab in tabs { expect cards(tab, ".drafts") == all_three }
}

test "opening the draft that's on the sheet makes it the latest, and isn't a step for Undo" {
  set_time_limit(120s)
  first = open_tab("/")
  sketch_love_hate(first)
  open_tab("/").click("Clear this one")
  first.reload()
  expect cards(first, ".drafts") == both_versions
  first.click(css(".drafts li:last-child button", text: "Open"))
  expect cards(first, ".drafts") == both_versions.reversed() and first.is_disabled("Undo")
  expect sheet(open_tab("/")) == "love/hate: 10"
}

test "a tab's sheet and its draft are read and written as they always have been" {
  design = `{"upright":"o","turned":"o","tiles":[{"shape":"one_to_one","upright_forms":[0],"turned_forms":[0],"drawn":[[0,0]],"is_held":true}],"pull":3,"nib":"fine"}`
  draft = `{"design":` + design + `,"finished":[[0,0]],"kept_at":"2027-01-01T09:00:00Z"}`
  other = open_tab("/")
  other.store_file("drafts/mine", draft)
  tab = open_blank_tab()
  tab.store(:session, "own-draft", design)
  tab.store(:session, "own-draft-id", `"mine"`)
  tab.visit("/")
  expect sheet(tab) == "o/o: 1" and held(tab) == [0] and settings(tab) == ("fine", "3")
  expect cards(tab, ".drafts") == ["o: 1"] and tab.stored_file("drafts/mine")?.text() == draft

  tab.type("Nib", "Brush")
  brushed = design.replace("fine", "brush")
  expect tab.stored(:session, "own-draft") == brushed and tab.stored(:local, "draft") == brushed
  expect cards(tab, ".drafts") == ["o: 1"] and tab.stored_file("drafts/mine") is none
}

test "with one tab, a change replaces its draft, even after a reload" {
  tab = open_tab("/")
  sketch_love_hate(tab)
  wait(1s)
  if each(false, true) { tab.reload() }
  tab.click("Clear this one")
  expect cards(tab, ".drafts") == ["love / hate: 7"]
}

test "drafts from before there was a list are in it, and open with today's corrections" {
  drawn = pack(layout_of("k", "c").guide(:upright))
  tile = SavedTile { shape: :one_to_one, upright_forms: [0], turned_forms: [0], drawn }
  traced = Saved { upright: "k", turned: "c", tiles: [tile], pull: 9, nib: :fine }
  tab = open_blank_tab()
  tab.store(:local, "draft", json.encode(traced))
  tab.store(:session, "own-draft", json.encode(Saved { ..traced, turned: "x" }))
  tab.visit("/")
  expect titles(tab, ".drafts") == ["k / x", "k / c"]
  tab.click("Open the draft k / c")
  expect scores(tab, :upright) + scores(tab, :turned) == ["k 76%", "c 11%"]
}

test "a closed tab's draft from before there was a list outlasts a new tab's work on it" {
  (tab, elsewhere) = (open_blank_tab(), open_tab("/", browser: "another"))
  elsewhere.click("Clear this one")
  tab.store(:local, "draft", elsewhere.stored(:local, "draft"))
  tab.visit("/")
  expect titles(tab, ".drafts") == ["away / home"]
  tab.click("Sketch this one")
  expect titles(tab, ".drafts") == ["away / home", "away / home"]
}

test "a design that's deleted from the gallery is a draft again, though another tab has been used" {
  first = open_tab("/")
  sketch_love_hate(first)
  save(first)
  second = open_tab("/")
  second.click("dear / idea")
  each(first, second).click("Delete love / hate")
  expect titles(first, ".drafts") == ["love / hate"] and titles(first, ".gallery") == []
  first.reload()
  expect titles(first, ".drafts") == ["love / hate"]
  first.close()
  expect titles(second, ".drafts") == ["love / hate"] and titles(second, ".gallery") == []
}

// What a tab does once its design is in the gallery, and whether that leaves it on the sheet. A
// browser can put a tab to sleep, and load its page again when it's next looked at.
table Afterward | is_on_sheet: Bool {
  nothing       | true
  reload        | true
  sleep         | true
  example       | false
  close         | false
}

test "a deleted card's design is a draft again just if it's on a sheet, whoever saved it" {
  set_time_limit(120s)
  var owner = open_tab("/")
  owner.click("Clear this one")
  other = open_tab("/")
  match each("saved here", "saved there", "saved with its draft deleted") {
    "saved here" => save(owner)
    "saved there" => save(other)
    else => {
      owner.click("Delete the draft away / home")
      save(owner)
    }
  }

  wait(1s)
  afterward = each(Afterward.all)
  match afterward {
    :nothing => {}
    :reload => owner.reload()
    :sleep => replace(edit owner, unloaded_copy(owner)).close()
    :example => owner.click("yeah")
    :close => owner.close()
  }

  other.click("yeah")
  other.click("Delete away / home")
  if afterward == :sleep { owner.visit("/") }
  expect titles(other, ".drafts") == if afterward.is_on_sheet { ["away / home"] } else { [] }

  // It's that tab's latest design, so a change replaces it.
  if afterward.is_on_sheet {
    owner.click("Sketch this one")
    expect cards(other, ".drafts") == ["away / home: {stroke_count(owner)}"]
  }
}

test "deleting a card and putting it back doesn't cost the oldest of 20 drafts" {
  tab = open_tab("/")
  tab.click("Clear this one")
  save(tab)
  for i in 0..20 {
    record = Saved { upright: "n{i}", turned: "n{i}", tiles: [], pull: 0, nib: :fine }
    draft = Draft { record, finished: [], kept_at: Moment.from_seconds(i) }
    tab.store_file("drafts/{i}", json.encode(draft))
  }

  all = titles(tab, ".drafts")
  tab.click("Delete away / home")
  expect all.size == 20 and titles(tab, ".drafts") == ["away / home"] + all[..19]
  tab.click("Put it back")
  expect titles(tab, ".drafts") == all
}

test "if a reload finds a design that there was no room to list, the one before it is kept too" {
  (tab, elsewhere) = (open_tab("/"), open_tab("/", browser: "another"))
  tab.click("Clear this one")
  start_love_hate(elsewhere)
  elsewhere.click("Sketch this one")
  tab.store(:session, "own-draft", elsewhere.stored(:session, "own-draft"))
  tab.reload()
  expect titles(tab, ".drafts") == ["love / hate", "away / home"]
}
