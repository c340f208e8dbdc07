import test_tabs { open_blank_tab, open_tab, wait }
import ./helpers {
  Change, cards, clumsy_w, draw_in, duplicate, ink, make, open_blank_sheet, pair, scores,
  scores_and_settings, set_pull, stroke_count, wait_for_replay, words_shown,
}

with test_tabs

test "the work is still there after a reload, and the slider can still let it go" {
  tab = open_blank_sheet()
  pair(tab, "wow", "mom")
  set_pull(tab, 0)
  tab.type("Nib", "Brush")
  draw_in(tab, 2, clumsy_w)
  as_drawn = ink(tab, :upright)
  set_pull(tab, 9)
  (pulled, pulled_scores) = (ink(tab, :upright), scores(tab, :turned))

  tab.reload()
  wait_for_replay()
  expect words_shown(tab) == "wow/mom" and tab.value("First word") == "wow"
  expect ink(tab, :upright) == pulled and scores(tab, :turned) == pulled_scores
  set_pull(tab, 0)
  expect ink(tab, :upright) == as_drawn
}

test "what's undone stays undone after a reload" {
  tab = open_blank_sheet()
  pair(tab, "wow", "mom")
  tab.click("Undo")
  tab.reload()
  expect words_shown(tab) == "away/home" and stroke_count(tab) == 0
}

test "a damaged draft gives way to the example" {
  tab = open_tab("/")
  mismatched = `{"upright":"no","turned":"on","tiles":[],"pull":3,"nib":"fine"}`
  damaged = each("\{", mismatched)
  tab.store(:local, "draft", damaged)
  expect words_shown(open_tab("/")) == "away/home"
  tab.store(:session, "own-draft", damaged)
  tab.reload()
  expect words_shown(tab) == "away/home"
}

test "drawing in one tab doesn't change another" {
  (first, second) = (open_blank_sheet(), open_tab("/"))
  pair(second, "wow", "mom")
  first.click("Sketch the rest")
  expect words_shown(first) == "away/home" and words_shown(second) == "wow/mom"
  expect stroke_count(second) == 0
}

test "a drawing is still there after a reload, though another tab has been touched since" {
  (first, second) = (open_blank_sheet(), open_tab("/"))
  first.click("Sketch this one")
  drawing = ink(first, :upright)
  second.type("Nib", "Brush")

  first.reload()
  wait_for_replay()
  expect drawing.size > 0 and ink(first, :upright) == drawing
}

test "whatever two tabs change, a reload keeps each one's work, and a new tab finds the latest" {
  set_time_limit(120s)
  (first, second) = (open_tab("/"), open_tab("/"))
  second.click("Next pairing")
  make(second, :ink)
  make(first, each(Change.all))
  second.click("Next pairing")
  make(second, each(Change.all))
  expect scores_and_settings(first) != scores_and_settings(second)

  for tab in [second, first] {
    before = scores_and_settings(tab)
    tab.reload()
    expect scores_and_settings(tab) == before
  }

  expect scores_and_settings(open_tab("/")) == scores_and_settings(second)
}

type Origin = first_visit | new_tab | duplicate | edited
type Meanwhile = change(Change) | example | deleted_draft

test "however a tab came by its design, and whatever happened since, a reload changes nothing" {
  set_time_limit(120s)
  (early, other) = (open_tab("/"), open_tab("/"))
  other.click("Clear this one")
  wait(1s)
  origin = each(Origin.all)
  tab = match origin {
    :first_visit | :edited => early
    :new_tab => open_tab("/")
    :duplicate => duplicate(early)
  }

  if origin == :edited { make(tab, :nib) }
  match each(Meanwhile.change(:ink), :change(:pull), :example, :deleted_draft) {
    :change(change) => make(other, change)
    :example => other.click("yeah")
    :deleted_draft => other.click("Delete the draft away / home")
  }

  (work, drafts) = (scores_and_settings(tab), cards(tab, ".drafts"))
  tab.reload()
  expect scores_and_settings(tab) == work and cards(tab, ".drafts") == drafts
}

test "when the draft can't be stored, the page says so once, and not before there's a change" {
  tab = open_blank_tab()
  tab.set_storage_full(true)
  tab.visit("/")
  wait(1s)
  expect not tab.is_visible("Your changes couldn't be saved on this device.")
  tab.click("Clear this one")
  wait(1s)
  expect tab.screen().split_text("Your changes couldn't be saved on this device.").list().size == 2
}

test "the page says so too when only the tab's own storage is full" {
  set_time_limit(120s)
  tab = open_blank_tab()
  tab.set_reduced_motion(true)

  // Chromium gives a tab room for 5 MiB.
  tab.store(:session, "filler", "x".repeat(5 * 1024 * 1024 - 200))
  tab.visit("/")
  wait(1s)
  expect not tab.is_visible("Your changes couldn't be saved on this device.")
  tab.click("Clear this one")
  wait(1s)
  expect tab.stored(:session, "own-draft") is none and tab.stored(:local, "draft") is not none
  expect tab.is_visible("Your changes couldn't be saved on this device.")
}

test "a tab that opened with no room says so once, though only some of a change can't be stored" {
  first = open_tab("/")
  first.click("Clear this one")
  first.set_storage_full(true)
  tab = open_tab("/")
  tab.click("Open the draft away / home")
  wait(1s)
  expect tab.screen().split_text("Your changes couldn't be saved on this device.").list().size == 2
}
