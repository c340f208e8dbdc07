import random
import test_tabs { BrowserTab, css, open_tab, wait }
import ./helpers { clumsy_w, draw_in, ink, ink_in, pair, scores, words_shown }
import ./outlines { Outline }

with test_tabs

fn titles(tab: BrowserTab, list: Str = ".drafts") -> List<Text> {
  wait(100ms)
  tab.texts(css("{list} h3"))
}

fn settings(tab: BrowserTab) -> (Text, Text) {
  (tab.value("Nib"), tab.value("Pull toward a compromise"))
}

fn start_love_hate(tab: BrowserTab) {
  pair(tab, "love", "hate")
  tab.type("Nib", "Brush")
  tab.type("Pull toward a compromise", "2")
}

fn save(tab: BrowserTab) {
  tab.click("Check and save")
  tab.click(css(".review .primary"))
}

test "a drawing that an example replaced can be opened after a reload" {
  set_time_limit(120s)
  tab = open_tab("/")
  expect titles(tab) == []
  start_love_hate(tab)
  draw_in(tab, 1, clumsy_w)
  drawing = ink(tab, :upright)
  tab.click("storm / waves")
  tab.click("dear / idea")
  tab.reload()
  expect titles(tab) == ["love / hate"] and ink_in(tab, ".drafts") == drawing

  tab.type("Nib", "Fine liner")
  tab.type("Pull toward a compromise", "7")
  tab.click("Open the draft love / hate")
  expect words_shown(tab) == "love/hate" and ink(tab, :upright) == drawing
  expect settings(tab) == ("brush", "2") and titles(tab) == ["love / hate"]
  expect titles(tab, list: ".gallery") == []
}

test "a closed tab's drawing outlasts a change in an older tab, until it's saved" {
  (first, second) = (open_tab("/"), open_tab("/"))
  start_love_hate(second)
  second.click("Sketch this one")
  drawing = ink(second, :upright)
  second.close()
  first.type("Pull toward a compromise", "5")

  third = open_tab("/")
  expect titles(third) == ["love / hate"]
  third.click("Open the draft love / hate")
  expect ink(third, :upright) == drawing and settings(third) == ("brush", "2")
  save(third)
  for tab in [first, third] {
    expect titles(tab) == [] and titles(tab, list: ".gallery") == ["love / hate"]
  }
}

test "a drawing that's replaced from the gallery is a draft, and Undo brings it back whole" {
  tab = open_tab("/")
  save(tab)
  start_love_hate(tab)
  tab.click("Sketch the rest")
  tab.click("Open away / home")
  expect titles(tab) == ["love / hate"] and titles(tab, list: ".gallery") == ["away / home"]
  tab.click("Undo")
  expect words_shown(tab) == "love/hate" and settings(tab) == ("brush", "2")
}

// The rest is a plain model of the list, which goes only by what the page shows.
data Work { title: Text, drawn: Text, ink: List<Outline>, settings: (Text, Text), inked: Int }

fn work_shown(tab: BrowserTab) -> Work {
  wait(3s)  // A replay is over by then.
  (first, second) = (tab.value("First word"), tab.value("Second word"))
  Work {
    title: if first == second { first } else { "{first} / {second}" },
    drawn: tab.attribute(css(".upright .as-drawn"), "d") else "",
    ink: ink(tab, :upright),
    settings: settings(tab),
    inked: scores(tab, :upright).count(score => score.ends_with("%")),
  }
}

// `tab` is none once no open tab can change it.
data Held { work: Work, tab: Int? }

fn expected_drafts(held: [Held], gallery: [Work], examples: [Text]) -> List<Work> {
  var works = List<Work>()
  for Held { work, .. } in held.reversed() {
    if work.inked > 0
        and not examples.has(work.drawn)
        and not gallery.has(work)
        and not works.has(work) {
      works.push(work)
    }
  }

  works
}

type Action =
  | ink
  | pull
  | new_words
  | example
  | clear
  | open_oldest
  | delete_newest
  | save
  | reload
  | close_for_new_tab

// Returns whether the action took ink away in one of the ways that leave a draft.
fn act(tab: BrowserTab, action: Action, before: Work) -> Bool {
  match action {
    :ink => tab.click(css(".actions button:enabled"))
    :pull => tab.press_in("Pull toward a compromise", "left")
    :new_words => pair(
      tab,
      if before.title == "no / on" { "nos" } else { "no" },
      if before.title == "no / on" { "son" } else { "on" },
    )
    :example => tab.click("yeah")
    :clear => if before.inked > 0 { tab.click("Clear the ink") }
    :open_oldest => if titles(tab) != [] { tab.click(css(".drafts li:last-child h3 + button")) }
    :save => if before.inked > 0 { save(tab) }
    :reload => tab.reload()
    :delete_newest | :close_for_new_tab => {}
  }

  after = work_shown(tab)
  match action {
    :example | :clear | :open_oldest => after != before
    :new_words => after.inked < before.inked
    else => false
  }
}

// A session takes seconds, so these come from a few seeds, and aren't generated by the hundred.
test "whatever two tabs do, Recent drafts lists just what a plain model does" {
  set_time_limit(120s)
  var rng = random.new(u64(each(0..8)))
  first = open_tab("/")
  first.set_frame_rate(2)
  opening = work_shown(first).drawn
  first.click("yeah")
  examples = [opening, work_shown(first).drawn]
  pair(first, "nos", "son")
  first.click("Sketch the rest")
  var tabs = [first, open_tab("/")], gallery = List<Work>()
  var held: List<Held> = [
    Held { work: work_shown(tabs[0]), tab: 0 },
    Held { work: work_shown(tabs[1]), tab: 1 },
  ]
  for _ in 0..16 {
    (action, at) = (Action.all[rng.below(Action.all.size)], rng.below(2))
    before = work_shown(tabs[at])
    if act(tabs[at], action, before) { held.push(Held { work: before, tab: none }) }
    match action {
      :save => gallery.push(before)
      :delete_newest => if expected_drafts(held, gallery, examples).first() is some(newest) {
        tabs[at].click(css(".drafts li:first-child button.icon"))
        held.retain(other => other.work != newest)
      }
      :close_for_new_tab => {
        tabs[at].close()
        tabs[at] = open_tab("/")
        for edit other in held {
          if other.tab == at { other.tab = none }
        }
      }
      else => {}
    }

    after = work_shown(tabs[at])
    was_opened = action == :open_oldest and not expected_drafts(held, gallery, examples).is_empty()
    if after != before or was_opened or action == :close_for_new_tab {
      held.retain(other => other.tab != at)
      held.push(Held { work: after, tab: at })
    }

    expected = expected_drafts(held, gallery, examples)
    for tab in tabs {
      expect titles(tab) == expected.map(work => work.title)
      for i, work in expected {
        expect ink_in(tab, ".drafts li:nth-child({i + 1})") == work.ink
      }
    }
  }
}
