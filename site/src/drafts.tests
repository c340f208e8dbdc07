import json
import random
import test_tabs { BrowserTab, css, open_blank_tab, open_tab, wait }
import ./examples { ideas }
import ./helpers {
  cards, clumsy_w, draw_in, duplicate, ink, ink_in, pair, save, scores, set_pull, sheet,
  sketch_love_hate, stroke_count, titles, unloaded_copy, wait_for_replay, words_shown,
}
import ./layout { layout_of }
import ./outlines { Outline }
import ./saved { SavedTile }

with test_tabs

fn settings(tab: BrowserTab) -> (Text, Text) {
  (tab.value("Nib"), tab.value("Pull toward a compromise"))
}

fn start_love_hate(tab: BrowserTab) {
  pair(tab, "love", "hate")
  tab.type("Nib", "Brush")
  set_pull(tab, 2)
}

test "a drawing that an example replaced can be opened after a reload" {
  set_time_limit(120s)
  tab = open_tab("/")
  expect titles(tab, ".drafts") == []
  start_love_hate(tab)
  draw_in(tab, 1, clumsy_w)
  drawing = ink(tab, :upright)
  tab.click("storm / waves")
  tab.click("dear / idea")
  tab.reload()
  expect titles(tab, ".drafts") == ["love / hate"] and ink_in(tab, ".drafts") == drawing

  tab.type("Nib", "Fine liner")
  set_pull(tab, 7)
  tab.click("Open the draft love / hate")
  expect words_shown(tab) == "love/hate" and ink(tab, :upright) == drawing
  expect settings(tab) == ("brush", "2") and titles(tab, ".drafts") == ["love / hate"]
  expect titles(tab, ".gallery") == []
}

test "a closed tab's drawing outlasts a change in an older tab, until it's saved" {
  (first, second) = (open_tab("/"), open_tab("/"))
  start_love_hate(second)
  second.click("Sketch this one")
  drawing = ink(second, :upright)
  second.close()
  set_pull(first, 5)

  third = open_tab("/")
  expect titles(third, ".drafts") == ["love / hate"]
  third.click("Open the draft love / hate")
  expect ink(third, :upright) == drawing and settings(third) == ("brush", "2")
  save(third)
  for tab in [first, third] {
    expect titles(tab, ".drafts") == [] and titles(tab, ".gallery") == ["love / hate"]
  }
}

test "a drawing that's replaced from the gallery is a draft, and Undo brings it back whole" {
  tab = open_tab("/")
  save(tab)
  start_love_hate(tab)
  tab.click("Sketch the rest")
  tab.click("Open away / home")
  expect titles(tab, ".drafts") == ["love / hate"] and titles(tab, ".gallery") == ["away / home"]
  tab.click("Undo")
  expect words_shown(tab) == "love/hate" and settings(tab) == ("brush", "2")
}

test "no example is a draft until its ink is changed, whatever its slider and its nib" {
  set_time_limit(120s)
  tab = open_tab("/")
  tab.type("Nib", "Brush")
  for (first, second) in ideas {
    tab.click(if first == second { first } else { "{first} / {second}" })
    tab.press_in("Pull toward a compromise", "left")
    tab.reload()
    expect titles(tab, ".drafts") == []
  }

  tab.click("Clear this one")
  expect titles(tab, ".drafts") == ["yeah"]
}

test "new words and another pairing leave a draft only if they remove ink, even of a twin" {
  tab = open_tab("/")
  pair(tab, "oo", "")
  tab.click("Sketch the rest")
  pair(tab, "ooo", "")
  expect titles(tab, ".drafts") == ["ooo"]
  pair(tab, "o", "")
  expect titles(tab, ".drafts") == ["o", "ooo"]

  pair(tab, "sun", "moon")
  tab.click("Sketch the rest")
  tab.click("Pair them another way")
  tab.click("s/on · u/o · n/m")
  expect titles(tab, ".drafts") == ["sun / moon", "sun / moon", "o", "ooo"]
}

test "redoing a replacement keeps what it replaces" {
  tab = open_tab("/")
  tab.click("Clear this one")
  tab.click("Clear the ink")
  tab.click("Undo")
  tab.type("Nib", "Brush")
  tab.click("Redo")
  expect titles(tab, ".drafts") == ["away / home", "away / home"]
  expect tab.attribute(css(".drafts li:first-child .ink"), "stroke-width") == "90"
}

test "the newest 20 are kept, and one that's pushed out doesn't come back" {
  set_time_limit(120s)
  tab = open_tab("/")
  letters = "abcdefghijklmnopqrstu".bytes.map(byte => "{Char(byte)}")
  for i, letter in letters {
    if i == 20 { expect titles(tab, ".drafts") == letters[..20].reversed() }
    pair(tab, letter, "")
    tab.click("Sketch this one")
  }

  tab.reload()
  expect titles(tab, ".drafts") == letters[1..].reversed()
  expect tab.is_visible("Your newest 20 unsaved designs are kept here, in this browser.")
  tab.click("Open the draft b")
  tab.click("Delete the draft k")
  expect titles(tab, ".drafts").join("") == "butsrqponmljihgfedc"
}

test "a deleted draft stays deleted, after a reload and in a new tab, but stays on the sheet" {
  tab = open_tab("/")
  start_love_hate(tab)
  tab.click("Sketch this one")
  tab.click("Delete the draft love / hate")
  tab.reload()
  expect titles(tab, ".drafts") == [] and words_shown(tab) == "love/hate"
  expect titles(open_tab("/"), ".drafts") == []
}

const both_versions: List<Text> = ["love / hate: 7", "love / hate: 10"]

test "a tab that was never edited keeps its drawing and its draft through a reload" {
  first = open_tab("/")
  sketch_love_hate(first)
  second = open_tab("/")
  first.click("Clear this one")
  first.close()
  second.reload()
  expect sheet(second) == "love/hate: 10" and cards(second, ".drafts") == both_versions
  second.close()
  expect cards(open_tab("/"), ".drafts") == both_versions
}

test "a reload keeps the opening example, and on a later visit a design whose draft was deleted" {
  (first, second) = (open_tab("/"), open_tab("/"))
  sketch_love_hate(second)
  first.reload()
  expect sheet(first) == "away/home: 8" and titles(first, ".drafts") == ["love / hate"]
  for tab in [first, second] { tab.close() }

  later = open_tab("/")
  expect sheet(later) == "love/hate: 10"
  later.click("Delete the draft love / hate")
  later.reload()
  expect sheet(later) == "love/hate: 10" and titles(later, ".drafts") == []
}

test "a tab that was duplicated doesn't overwrite the other's work" {
  first = open_tab("/")
  start_love_hate(first)
  first.click("Sketch this one")
  wait(1s)
  second = duplicate(first)
  first.type("Nib", "Fine liner")
  second.click("Sketch the rest")
  expect titles(first, ".drafts") == ["love / hate", "love / hate"]
}

test "a change in a duplicated tab, or in the first, leaves the other's draft" {
  first = open_tab("/")
  sketch_love_hate(first)
  wait(1s)
  tabs = [first, duplicate(first)]
  tabs[each(1, 0)].click("Clear this one")
  expect cards(first, ".drafts") == both_versions
  for tab in tabs { tab.close() }
  expect cards(open_tab("/"), ".drafts") == both_versions
}

test "with one tab, a change replaces its draft, even after a reload" {
  tab = open_tab("/")
  sketch_love_hate(tab)
  wait(1s)
  if each(false, true) { tab.reload() }
  tab.click("Clear this one")
  expect cards(tab, ".drafts") == ["love / hate: 7"]
}

test "drafts from before there was a list are in it, and open with today's corrections" {
  drawn = pack(layout_of("k", "c").guide(:upright))
  tile = SavedTile { shape: :one_to_one, upright_forms: [0], turned_forms: [0], drawn }
  traced = Saved { upright: "k", turned: "c", tiles: [tile], pull: 9, nib: :fine }
  tab = open_blank_tab()
  tab.store(:local, "draft", json.encode(traced))
  tab.store(:session, "own-draft", json.encode(Saved { ..traced, turned: "x" }))
  tab.visit("/")
  expect titles(tab, ".drafts") == ["k / x", "k / c"]
  tab.click("Open the draft k / c")
  expect scores(tab, :upright) + scores(tab, :turned) == ["k 76%", "c 11%"]
}

test "a closed tab's draft from before there was a list outlasts a new tab's work on it" {
  (tab, elsewhere) = (open_blank_tab(), open_tab("/", browser: "another"))
  elsewhere.click("Clear this one")
  tab.store(:local, "draft", elsewhere.stored(:local, "draft"))
  tab.visit("/")
  expect titles(tab, ".drafts") == ["away / home"]
  tab.click("Sketch this one")
  expect titles(tab, ".drafts") == ["away / home", "away / home"]
}

test "a draft that can't be read is counted, and left stored" {
  tab = open_tab("/")
  tab.store_file("drafts/damaged", "null")
  tab.reload()
  tab.click("Clear this one")
  expect titles(tab, ".drafts") == ["away / home"]
    and tab.stored_file("drafts/damaged")?.text() == "null"
  expect tab.has_text(css(".drafts"), "1 design couldn't be read.")
}

test "a design that the gallery couldn't store, or that's deleted from it, is still a draft" {
  tab = open_tab("/")
  tab.click("Clear this one")
  wait(1s)
  if each(true, false) {
    tab.set_storage_full(true)
    save(tab)
    tab.click("yeah")
    tab.reload()
  } else {
    save(tab)
    tab.click("Delete away / home")
  }

  expect titles(tab, ".drafts") == ["away / home"] and titles(tab, ".gallery") == []
}

test "a design that's deleted from the gallery is a draft again, though another tab has been used" {
  first = open_tab("/")
  sketch_love_hate(first)
  save(first)
  second = open_tab("/")
  second.click("dear / idea")
  each(first, second).click("Delete love / hate")
  expect titles(first, ".drafts") == ["love / hate"] and titles(first, ".gallery") == []
  first.reload()
  expect titles(first, ".drafts") == ["love / hate"]
  first.close()
  expect titles(second, ".drafts") == ["love / hate"] and titles(second, ".gallery") == []
}

// What a tab does once its design is in the gallery, and whether that leaves it on the sheet. A
// browser can put a tab to sleep, and load its page again when it's next looked at.
table Afterward | is_on_sheet: Bool {
  nothing       | true
  reload        | true
  sleep         | true
  example       | false
  close         | false
}

test "a deleted card's design is a draft again just if it's on a sheet, whoever saved it" {
  set_time_limit(120s)
  var owner = open_tab("/")
  owner.click("Clear this one")
  other = open_tab("/")
  match each("saved here", "saved there", "saved with its draft deleted") {
    "saved here" => save(owner)
    "saved there" => save(other)
    else => {
      owner.click("Delete the draft away / home")
      save(owner)
    }
  }

  wait(1s)
  afterward = each(Afterward.all)
  match afterward {
    :nothing => {}
    :reload => owner.reload()
    :sleep => replace(edit owner, unloaded_copy(owner)).close()
    :example => owner.click("yeah")
    :close => owner.close()
  }

  other.click("yeah")
  other.click("Delete away / home")
  if afterward == :sleep { owner.visit("/") }
  expect titles(other, ".drafts") == if afterward.is_on_sheet { ["away / home"] } else { [] }

  // It's that tab's latest design, so a change replaces it.
  if afterward.is_on_sheet {
    owner.click("Sketch this one")
    expect cards(other, ".drafts") == ["away / home: {stroke_count(owner)}"]
  }
}

test "deleting a card and putting it back doesn't cost the oldest of 20 drafts" {
  tab = open_tab("/")
  tab.click("Clear this one")
  save(tab)
  for i in 0..20 {
    design = Saved { upright: "n{i}", turned: "n{i}", tiles: [], pull: 0, nib: :fine }
    draft = Draft { design, finished: [], kept_at: Moment.from_seconds(i) }
    tab.store_file("drafts/{i}", json.encode(draft))
  }

  all = titles(tab, ".drafts")
  tab.click("Delete away / home")
  expect all.size == 20 and titles(tab, ".drafts") == ["away / home"] + all[..19]
  tab.click("Put it back")
  expect titles(tab, ".drafts") == all
}

test "if a reload finds a design that there was no room to list, the one before it is kept too" {
  (tab, elsewhere) = (open_tab("/"), open_tab("/", browser: "another"))
  tab.click("Clear this one")
  start_love_hate(elsewhere)
  elsewhere.click("Sketch this one")
  tab.store(:session, "own-draft", elsewhere.stored(:session, "own-draft"))
  tab.reload()
  expect titles(tab, ".drafts") == ["love / hate", "away / home"]
}

test "the page says when there's no room for a draft, and stores it once there is" {
  tab = open_tab("/")
  tab.set_storage_full(true)
  tab.click("Clear this one")
  tab.click("yeah")
  wait(1s)
  expect tab.is_visible("Your changes couldn't be saved on this device.")
  expect tab.has_text(css(".drafts"), "There's no room to store your latest drafts")

  tab.set_storage_full(false)
  tab.click("Clear this one")
  wait(1s)
  expect not tab.has_text(css(".drafts"), "There's no room to store your latest drafts")
  tab.reload()
  expect titles(tab, ".drafts") == ["yeah", "away / home"]
}

// The rest is a plain model of the list, which goes only by what the page shows.
data Work { title: Text, drawn: Text, ink: List<Outline>, settings: (Text, Text), inked: Int }

fn work_shown(tab: BrowserTab) -> Work {
  wait_for_replay()
  (first, second) = (tab.value("First word"), tab.value("Second word"))
  Work {
    title: if first == second { first } else { "{first} / {second}" },
    drawn: tab.attribute(css(".upright .as-drawn"), "d") else "",
    ink: ink(tab, :upright),
    settings: settings(tab),
    inked: scores(tab, :upright).count(score => score.ends_with("%")),
  }
}

// `tab` is none once no open tab can change it.
data Held { work: Work, tab: Int? }

fn expected_drafts(held: [Held], gallery: [Work], examples: [Text]) -> List<Work> {
  var works = List<Work>()
  for Held { work, .. } in held.reversed() {
    if work.inked > 0
        and not examples.has(work.drawn)
        and not gallery.has(work)
        and not works.has(work) {
      works.push(work)
    }
  }

  works
}

type Action =
  | ink
  | pull
  | new_words
  | example
  | clear
  | open_oldest
  | delete_newest
  | save
  | reload
  | close_for_new_tab
  | close_for_duplicate

// Returns whether the action took ink away in one of the ways that leave a draft.
fn act(tab: BrowserTab, action: Action, before: Work) -> Bool {
  match action {
    :ink => tab.click(css(".actions button:enabled"))
    :pull => tab.press_in("Pull toward a compromise", "left")
    :new_words => pair(
      tab,
      if before.title == "no / on" { "nos" } else { "no" },
      if before.title == "no / on" { "son" } else { "on" },
    )
    :example => tab.click("yeah")
    :clear => if before.inked > 0 { tab.click("Clear the ink") }
    :open_oldest => if titles(tab, ".drafts") != [] {
      tab.click(css(".drafts li:last-child h3 + button"))
    }
    :save => if before.inked > 0 { save(tab) }
    :reload => tab.reload()
    :delete_newest | :close_for_new_tab | :close_for_duplicate => {}
  }

  after = work_shown(tab)
  match action {
    :example | :clear | :open_oldest => after != before
    :new_words => after.inked < before.inked
    else => false
  }
}

// Takes each step in tab 0 or tab 1, which start with the same drawing.
fn compare_with_model(steps: [(Action, Int)]) {
  first = open_tab("/")
  first.set_frame_rate(2)
  opening = work_shown(first).drawn
  first.click("yeah")
  examples = [opening, work_shown(first).drawn]
  pair(first, "nos", "son")
  first.click("Sketch the rest")
  var tabs = [first, open_tab("/")], gallery = List<Work>()
  var held: List<Held> = [
    Held { work: work_shown(tabs[0]), tab: 0 },
    Held { work: work_shown(tabs[1]), tab: 1 },
  ]
  for (action, at) in steps {
    before = work_shown(tabs[at])
    if act(tabs[at], action, before) { held.push(Held { work: before, tab: none }) }
    match action {
      :save => gallery.push(before)
      :delete_newest => if expected_drafts(held, gallery, examples).first() is some(newest) {
        tabs[at].click(css(".drafts li:first-child button.icon"))
        held.retain(other => other.work != newest)
      }
      :close_for_new_tab | :close_for_duplicate => {
        tabs[at].close()
        tabs[at] = if action == :close_for_new_tab {
          open_tab("/")
        } else {
          duplicate(tabs[1 - at])
        }

        for edit other in held {
          if other.tab == at { other.tab = none }
        }
      }
      else => {}
    }

    after = work_shown(tabs[at])
    expect action != :reload or after == before
    was_opened = action == :open_oldest and not expected_drafts(held, gallery, examples).is_empty()
    is_latest = match action {
      :close_for_new_tab => true
      :close_for_duplicate => held.any(other => other.tab == 1 - at)  // Else it's been deleted.
      else => after != before or was_opened
    }

    if is_latest {
      held.retain(other => other.tab != at)
      held.push(Held { work: after, tab: at })
    }

    expected = expected_drafts(held, gallery, examples)
    for tab in tabs {
      expect titles(tab, ".drafts") == expected.map(work => work.title)
      for i, work in expected {
        expect ink_in(tab, ".drafts li:nth-child({i + 1})") == work.ink
      }
    }
  }
}

// A session takes seconds, so these come from a few seeds, and aren't generated by the hundred.
test "whatever two tabs do, Recent drafts lists just what a plain model does" {
  set_time_limit(120s)
  var rng = random.new(u64(each(0..8)))
  compare_with_model(
    List.filled_by(16, _ => (Action.all[rng.below(Action.all.size)], rng.below(2)))
  )
}

test "whatever a tab did before it was duplicated, each of the two then has a draft of its own" {
  set_time_limit(120s)
  before = each(Action.ink, :delete_newest, :reload, :open_oldest)
  at = each(0, 1)
  compare_with_model([
    (:pull, 0),
    (before, 0),
    (:close_for_duplicate, 1),
    (:pull, at),
    (:ink, 1 - at),
  ])
}
