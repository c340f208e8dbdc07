// Compares Recent drafts, in two tabs, with a plain model that goes only by what the page shows.
import random
import test_tabs { BrowserTab, css, open_tab }
import ./helpers { duplicate, ink, ink_in, pair, save, scores, settings, titles, wait_for_replay }
import ./outlines { Outline }

with test_tabs

data Work { title: Text, drawn: Text, ink: List<Outline>, settings: (Text, Text), inked: Int }

fn work_shown(tab: BrowserTab) -> Work {
  wait_for_replay()
  (first, second) = (tab.value("First word"), tab.value("Second word"))
  Work {
    title: if first == second { first } else { "{first} / {second}" },
    drawn: tab.attribute(css(".upright .as-drawn"), "d") else "",
    ink: ink(tab, :upright),
    settings: settings(tab),
    inked: scores(tab, :upright).count(score => score.ends_with("%")),
  }
}

// `owner` is the tab whose next change replaces this work, if there is one.
data Kept { work: Work, owner: Int? }

// `kept` has the oldest first, and `examples` has what's drawn in each example.
data Model { kept: List<Kept> = [], gallery: List<Work> = [], examples: List<Text> }

fn Model.drafts(self) -> List<Work> {
  var works = List<Work>()
  for Kept { work, .. } in @kept.reversed() {
    if work.inked > 0
        and not @examples.has(work.drawn)
        and not @gallery.has(work)
        and not works.has(work) {
      works.push(work)
    }
  }

  works
}

fn Model.keep_latest(edit self, work: Work, owner: Int) {
  @kept.retain(other => other.owner != owner)
  @kept.push(Kept { work, owner })
}

fn Model.set_aside(edit self, work: Work) { @kept.push(Kept { work, owner: none }) }

fn Model.change(edit self, before: Work, after: Work, owner: Int) {
  if after != before { @keep_latest(after, owner) }
}

fn Model.replace(edit self, before: Work, after: Work, owner: Int) {
  if after != before { @set_aside(before) }
  @change(before, after, owner)
}

fn Model.close(edit self, owner: Int) {
  for edit other in @kept {
    if other.owner == owner { other.owner = none }
  }
}

type Action =
  | ink
  | pull
  | new_words
  | example
  | clear
  | open_oldest
  | delete_newest
  | save
  | reload
  | close_for_new_tab
  | close_for_duplicate

// Does an action in one of the tabs, and then in the model.
fn act(edit tabs: List<BrowserTab>, edit model: Model, action: Action, at: Int) {
  tab = copy tabs[at]
  before = work_shown(tab)
  match action {
    :ink => {
      tab.click(css(".actions button:enabled"))
      model.change(before, work_shown(tab), at)
    }
    :pull => {
      tab.press_in("Pull toward a compromise", "left")
      model.change(before, work_shown(tab), at)
    }
    :new_words => {
      if before.title == "no / on" { pair(tab, "nos", "son") } else { pair(tab, "no", "on") }
      after = work_shown(tab)
      if after.inked < before.inked { model.set_aside(before) }
      model.change(before, after, at)
    }
    :example => {
      tab.click("yeah")
      model.replace(before, work_shown(tab), at)
    }
    :clear => if before.inked > 0 {
      tab.click("Clear the ink")
      model.replace(before, work_shown(tab), at)
    }
    :open_oldest => if not model.drafts().is_empty() {
      tab.click(css(".drafts li:last-child h3 + button"))
      after = work_shown(tab)
      if after != before { model.set_aside(before) }
      model.keep_latest(after, at)  // Even if it was on the sheet already.
    }
    :delete_newest => if model.drafts().first() is some(newest) {
      tab.click(css(".drafts li:first-child button.icon"))
      model.kept.retain(other => other.work != newest)
      expect work_shown(tab) == before
    }
    :save => if before.inked > 0 {
      save(tab)
      model.gallery.push(before)
      expect work_shown(tab) == before
    }
    :reload => {
      tab.reload()
      expect work_shown(tab) == before
    }
    :close_for_new_tab => {
      tab.close()
      tabs[at] = open_tab("/")
      model.close(at)
      model.keep_latest(work_shown(tabs[at]), at)
    }
    :close_for_duplicate => {
      tab.close()
      tabs[at] = duplicate(tabs[1 - at])
      model.close(at)

      // A copy doesn't bring back a draft that was deleted.
      copied = work_shown(tabs[at])
      if model.kept.any(other => other.owner == 1 - at) { model.keep_latest(copied, at) }
    }
  }
}

// Takes each step in tab 0 or tab 1, which start with the same drawing.
fn compare_with_model(steps: [(Action, Int)]) {
  first = open_tab("/")
  first.set_frame_rate(2)
  opening = work_shown(first).drawn
  first.click("yeah")
  var model = Model { examples: [opening, work_shown(first).drawn] }
  pair(first, "nos", "son")
  first.click("Sketch the rest")
  var tabs: List<BrowserTab> = [first, open_tab("/")]
  for at, tab in tabs { model.keep_latest(work_shown(tab), at) }

  for (action, at) in steps {
    act(edit tabs, edit model, action, at)
    expected = model.drafts()
    for tab in tabs {
      expect titles(tab, ".drafts") == expected.map(work => work.title)
      for i, work in expected {
        expect ink_in(tab, ".drafts li:nth-child({i + 1})") == work.ink
      }
    }
  }
}

// A session takes seconds, so these come from a few seeds, and aren't generated by the hundred.
test "whatever two tabs do, Recent drafts lists just what a plain model does" {
  set_time_limit(120s)
  var rng = random.new(u64(each(0..8)))
  compare_with_model(
    List.filled_by(16, _ => (Action.all[rng.below(Action.all.size)], rng.below(2)))
  )
}

test "whatever a tab did before it was duplicated, each of the two then has a draft of its own" {
  set_time_limit(120s)
  before = each(Action.ink, :delete_newest, :reload, :open_oldest)
  at = each(0, 1)
  compare_with_model([
    (:pull, 0),
    (before, 0),
    (:close_for_duplicate, 1),
    (:pull, at),
    (:ink, 1 - at),
  ])
}
