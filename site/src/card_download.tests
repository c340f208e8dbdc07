import json
import test_tabs { BrowserTab, TabStorageArea, css, open_tab, role, wait }
import ./helpers {
  dot_record, draw_in, held, ink, ink_in, open_blank_sheet, pair, save, scores, set_pull, titles,
  wait_for_replay, wait_for_toast, words_shown, z_corners,
}
import ./keepsake { Keepsake }
import ./opening { opening_design }

with test_tabs

data Download { name: Text, body: List<u8> }

// Takes a step that has to give just one file.
fn file_from(tab: BrowserTab, step: fn()) -> Download {
  before = tab.downloads().size
  step()
  wait(200ms)
  [file] = tab.downloads()[before..] else panic("that didn't give one file")
  Download { name: file.name, body: file.body }
}

fn card_file(tab: BrowserTab, button: Str) -> Download {
  file = file_from(tab, () => tab.click(button))
  if tab.count(role(:dialog)) > 0 { panic("a review is open") }
  file
}

fn sheet_file(tab: BrowserTab) -> Download {
  tab.click("Check and save")
  file = file_from(tab, () => tab.click("Download SVG"))
  tab.click("Keep drawing")
  file
}

test "one press gives a card's own file, and leaves the sheet and Undo as they were" {
  tab = open_tab("/")
  expected = sheet_file(tab)
  save(tab)
  tab.click("dear / idea")
  tab.type("Nib", "Brush")
  set_pull(tab, 2)
  expect card_file(tab, "Download away / home") == expected and expected.name == "away-home.svg"
  expect words_shown(tab) == "dear/idea"
  expect tab.value("Nib") == "brush" and tab.texts(css("output")) == ["20%"]
  tab.click("Undo")
  expect words_shown(tab) == "away/home"
}

test "a draft's file has its hold and its nib, and it's still a draft" {
  tab = open_tab("/")
  tab.click("Hold")
  tab.type("Nib", "Fine liner")
  expected = sheet_file(tab)
  tab.click("dear / idea")
  tab.reload()
  wait(1s)
  expect card_file(tab, "Download the draft away / home") == expected
  expect titles(tab, ".drafts") == ["away / home"] and titles(tab, ".gallery") == []
}

test "two versions of a word each give their own file, and keep their places" {
  tab = open_tab("/")
  save(tab)
  tab.type("Nib", "Brush")
  set_pull(tab, 10)
  save(tab)
  cards = [".gallery li:first-child", ".gallery li:last-child"]
  pictures = cards.map(card => ink_in(tab, card))
  files = cards.map(card => card_file(tab, css("{card} button", text: "Download")))
  expect files[0] != files[1] and cards.map(card => ink_in(tab, card)) == pictures
  for i, card in cards {
    tab.click(css("{card} button", text: "Open"))
    expect sheet_file(tab) == files[i]
  }
}

test "a card that's turned gives the upright file by keyboard, and follows the sheet's nib" {
  tab = open_tab("/")
  pair(tab, "sos", "sos")
  tab.click("Sketch the rest")
  tab.click("Turn the draft sos around")
  tab.press("tab")
  expect tab.is_focused("Open the draft sos")
  tab.press("tab")
  expect tab.is_focused("Download the draft sos")
  file = file_from(tab, () => tab.press(each("enter", "space")))
  expect file.name == "sos-sos.svg" and file == sheet_file(tab)
  expect tab.attribute("Turn the draft sos around", "aria-pressed") == "true"

  tab.type("Nib", "Brush")
  brushed = card_file(tab, "Download the draft sos")
  expect brushed != file and brushed == sheet_file(tab)
}

fn open_with_card(record: Str) -> BrowserTab {
  tab = open_tab("/")
  tab.store_file("gallery/old", record)
  tab.reload()
  wait(1s)
  tab
}

test "a damaged design gives no file, and its card stays" {
  example = Artwork { design: opening_design(), pull: 9, nib: :broad }
  record = json.encode(Keepsake(Saved(example), [], Clock.now()))
  tab = open_with_card(record.replace(`"upright":"away"`, `"upright":"aw4y"`))
  tab.click(each("Open aw4y / home", "Download aw4y / home"))
  wait(1s)
  expect tab.is_visible("That design is damaged, and can't be opened.")
  expect tab.downloads().is_empty() and tab.count(role(:dialog)) == 0
  expect titles(tab, ".gallery") == ["aw4y / home"]
}

test "an older design's file is the one that opening it gives, and not its card's picture" {
  tab = open_with_card(dot_record)
  tab.click("Download o")
  file = card_file(tab, "Download SVG")
  expect file.body.contains(`<path d="M0 0L0 0L0 0L0 0Z"/>`)
  tab.click("Open o")
  expect file == sheet_file(tab)
}

test "a record with no ink gives no file, as a blank sheet doesn't" {
  tab = open_with_card(dot_record.replace("[[0,0]]", "[]"))
  tab.click("Download o")
  expect tab.is_disabled("Download SVG") and tab.downloads().is_empty()
}

test "a card's weak letters are shown before its file is given, as opening it would show them" {
  is_saved = each(false, true)
  tab = open_tab("/")
  tab.click("Clear this one")
  tab.type("Nib", "Brush")
  expected = sheet_file(tab)
  wait_for_replay()
  pictures = [ink(tab, :upright), ink(tab, :turned)]
  if is_saved { save(tab) }
  tab.click("dear / idea")
  tab.type("Nib", "Fine liner")
  set_pull(tab, 2)

  tab.click(if is_saved { "Download away / home" } else { "Download the draft away / home" })
  wait(1s)
  expect tab.downloads().size == 1 and tab.texts(css(".review h2")) == ["2 letters are weak"]
  expect tab.texts(css(".proof li")) == ["a isn't drawn yet", "e isn't drawn yet"]
  expect tab.count(css(".proof .highlight")) == 2 and tab.count(css(".proof button")) == 0
  expect [ink_in(tab, ".proof.upright"), ink_in(tab, ".proof.turned")] == pictures
  expect tab.has_text(css(".review .note"), "Open “away / home” to work on it")
  expect card_file(tab, "Download SVG") == expected and words_shown(tab) == "dear/idea"
}

test "a card's letters that are out of place are shown first too, though all of them are clear" {
  set_time_limit(120s)
  tab = open_blank_sheet()
  pair(tab, "zo", "oz")
  draw_in(tab, 0, z_corners(center: -3000))
  pair(tab, "sszo", "ozss")
  tab.click("Sketch the rest")
  tab.click("Download the draft sszo / ozss")
  expect tab.texts(css(".proof li")) == ["z is out of place", "z is out of place"]
  expect tab.downloads().is_empty()
}

test "a card's review isn't skipped by a second Enter, and leaving it gives no file" {
  tab = open_tab("/")
  tab.click("Clear this one")
  tab.press_in("Download the draft away / home", "enter")
  tab.press("enter")
  expect tab.is_visible("2 letters are weak")
  if each(true, false) { tab.press("escape") } else { tab.click("Cancel") }
  wait(1s)
  expect tab.count(role(:dialog)) == 0 and tab.downloads().is_empty()
  expect tab.is_focused("Download the draft away / home")
}

test "a card's review keeps its design while another tab replaces the card" {
  (first, second) = (open_tab("/"), open_tab("/"))
  second.click("Clear this one")
  expected = sheet_file(second)
  first.click("Download the draft away / home")
  second.click("Clear the ink")
  second.click("Delete the draft away / home")
  expect titles(first, ".drafts") == [] and card_file(first, "Download SVG") == expected
}

fn all_that_shows_or_is_stored(tab: BrowserTab) -> List<Text> {
  wait_for_replay()
  stored = [TabStorageArea.local, :session].flat_map(area => {
    tab.stored_keys(area).map(key => tab.stored(area, key) else panic("that key is listed"))
  })

  [tab.screen(), tab.attribute(css(".upright .as-drawn"), "d") else panic("it's a path")] + stored
}

test "downloading from every card, with a review or without, changes nothing" {
  set_time_limit(120s)
  tab = open_tab("/")
  save(tab)
  wait_for_toast()
  tab.click("Hold")
  tab.click("yeah")
  tab.click("Clear this one")
  tab.type("Nib", "Brush")
  set_pull(tab, 2)
  tab.click("Next pairing")
  tab.click("Clear this one")
  tab.click("Undo")
  tab.click("Trim")
  tab.type("First word", "half")
  before = all_that_shows_or_is_stored(tab)
  shown = ink(tab, :upright)

  tab.click("Download away / home")
  tab.click("Download the draft away / home")
  tab.click("Download the draft yeah")
  for key in ["ctrl+z", "e"] { tab.press(key) }
  tab.click("Download SVG")
  expect all_that_shows_or_is_stored(tab) == before and ink(tab, :upright) == shown
  expect tab.downloads().size == 3

  tab.click("Redo")
  expect tab.is_disabled("Redo") and scores(tab, :upright).count(it => it.ends_with("–")) == 2
  for _ in 0..2 { tab.click("Undo") }
  expect scores(tab, :upright).all(it => it.ends_with("%"))
  tab.click("Undo")
  expect words_shown(tab) == "away/home" and held(tab) == [0]
}

test "at any notch, a card asks first just when the sheet's review lists letters, and lists the same" {
  set_time_limit(120s)
  pull = each(0..=10)
  tab = open_tab("/")
  set_pull(tab, pull)
  expected = sheet_file(tab)
  tab.click("Check and save")
  listed = tab.texts(css(".proof li"))
  expect (pull > 0 or listed != []) and (pull < 10 or listed == [])
  tab.click(css(".review .primary"))
  set_pull(tab, (pull + 5) % 11)
  if listed == [] {
    expect card_file(tab, "Download away / home") == expected
  } else {
    tab.click("Download away / home")
    expect tab.texts(css(".proof li")) == listed and tab.downloads().size == 1
    expect card_file(tab, "Download SVG") == expected
  }
}

test "at 320 pixels, a card's title and its three buttons are all in sight, and apart" {
  set_time_limit(120s)
  word = each("o", "w").repeat(12)
  tab = open_tab("/")
  tab.resize(320, 640)
  pair(tab, word, word)
  tab.click("Sketch the rest")
  wait(1s)
  card = tab.bounding_box(css(".drafts li"))
  boxes = tab.bounding_boxes(css(".drafts li > div > *"))
  expect boxes.size == 4 and 0.0 <= card.x and card.x + card.width <= 320.0
  for i, box in boxes {
    expect card.x <= box.x and box.x + box.width <= card.x + card.width
    expect card.y <= box.y and box.y + box.height <= card.y + card.height
    expect box.width >= 24.0 and not boxes[..i].any(other => other.overlaps(box))
  }

  expect not tab.overflows_horizontally(css(".drafts h3"))
  expect not tab.overflows_horizontally(css("html"))
}
