import test_tabs { BrowserTab, css, open_tab, wait }
import ./helpers {
  are_views_half_turn_apart, clumsy_w, draw_in, ink, open_blank_sheet, pair, scores, stroke_count,
  words_shown,
}

with test_tabs

test "a first visit shows an example that reads well both ways" {
  tab = open_tab("/")
  wait(4s)
  expect words_shown(tab) == "away/home" and tab.count(css(".score.is-clear")) == 8
  expect stroke_count(tab) >= 4 and are_views_half_turn_apart(tab) and tab.is_disabled("Undo")
}

test "the work is still there after a reload, and the slider can still let it go" {
  tab = open_blank_sheet()
  pair(tab, "wow", "mom")
  tab.type("Pull toward a compromise", "0")
  tab.type("Nib", "Brush")
  draw_in(tab, 2, clumsy_w)
  as_drawn = ink(tab, :upright)
  tab.type("Pull toward a compromise", "9")
  (pulled, pulled_scores) = (ink(tab, :upright), scores(tab, :turned))

  tab.reload()
  wait(4s)
  expect words_shown(tab) == "wow/mom" and tab.value("First word") == "wow"
  expect ink(tab, :upright) == pulled and scores(tab, :turned) == pulled_scores
  tab.type("Pull toward a compromise", "0")
  expect ink(tab, :upright) == as_drawn
}

test "what's undone stays undone after a reload" {
  tab = open_blank_sheet()
  pair(tab, "wow", "mom")
  tab.click("Undo")
  tab.reload()
  expect words_shown(tab) == "away/home" and stroke_count(tab) == 0
}

test "a damaged draft gives way to the example" {
  tab = open_tab("/")
  mismatched = `{"upright":"no","turned":"on","tiles":[],"pull":3,"nib":"fine"}`
  tab.store(:local, "draft", each("\{", mismatched))
  tab.reload()
  expect words_shown(tab) == "away/home"
}

test "drawing in one tab doesn't change another" {
  (first, second) = (open_blank_sheet(), open_tab("/"))
  pair(second, "wow", "mom")
  first.click("Sketch the rest")
  expect words_shown(first) == "away/home" and words_shown(second) == "wow/mom"
  expect stroke_count(second) == 0
}

test "a drawing is still there after a reload, though another tab has been touched since" {
  (first, second) = (open_blank_sheet(), open_tab("/"))
  first.click("Sketch this one")
  drawing = ink(first, :upright)
  second.type("Nib", "Brush")

  first.reload()
  wait(4s)
  expect drawing.size > 0 and ink(first, :upright) == drawing
}

type Step = clear_or_sketch | pull(Pull) | nib(Nib) | reload
type Session = List<(Bool, Step)> where it.size <= 5

fn work_shown(tab: BrowserTab) -> (List<Text>, Text, Text) {
  (scores(tab, :upright), tab.value("Pull toward a compromise"), tab.value("Nib"))
}

test "a reload keeps a tab's own work, and a new tab finds the latest" (session: Session) {
  set_time_limit(120s)
  tabs = [open_tab("/"), open_tab("/")]
  tabs[0].type("Nib", "Brush")
  tabs[1].click("Clear this one")
  var latest = work_shown(tabs[1])
  for (is_first, step) in session {
    tab = tabs[if is_first { 0 } else { 1 }]
    before = work_shown(tab)
    match step {
      :clear_or_sketch => tab.click(css(".actions button:enabled"))
      :pull(pull) => if "{pull}" != before.1 { tab.type("Pull toward a compromise", "{pull}") }
      :nib(nib) => if nib.name != before.2 { tab.type("Nib", nib.label) }
      :reload => {
        tab.reload()
        expect work_shown(tab) == before
      }
    }

    if work_shown(tab) != before { latest = work_shown(tab) }
  }

  expect work_shown(open_tab("/")) == latest
}
