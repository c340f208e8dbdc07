import test_tabs { css, open_tab, wait }
import ./helpers {
  cards, dot_record, ink, ink_in, save, set_pull, sketch_love_hate, stroke_count, titles,
  wait_for_replay, words_shown,
}

with test_tabs

test "saved designs are listed newest first, once each, and outlast a reload" {
  tab = open_tab("/")
  wait(1s)
  expect tab.is_visible("Designs that you save are kept here, in this browser.")
  save(tab)
  save(tab)
  expect tab.is_visible("That design is already in your gallery.")
  tab.click("yeah")
  save(tab, button: "Save to gallery")
  tab.reload()
  wait(1s)
  expect titles(tab, ".gallery") == ["yeah", "away / home"]
}

test "a card shows the saved ink, turns around, and opens as it was" {
  tab = open_tab("/")
  tab.type("Nib", "Fine liner")
  save(tab, button: "Save to gallery")
  wait_for_replay()
  saved = ink(tab, :upright)
  expect ink_in(tab, ".gallery") == saved
  tab.click("Turn away / home around")
  expect tab.attribute("Turn away / home around", "aria-pressed") == "true"

  tab.type("Nib", "Brush")
  set_pull(tab, 2)
  tab.click("yeah")
  tab.click("Open away / home")
  wait_for_replay()
  expect words_shown(tab) == "away/home" and ink(tab, :upright) == saved
  expect tab.value("Pull toward a compromise") == "9" and tab.value("Nib") == "fine"
  tab.click("Undo")
  expect words_shown(tab) == "yeah/yeah"
}

test "a deleted design can be put back" {
  tab = open_tab("/")
  wait_for_replay()
  save(tab)
  tab.click("Delete away / home")
  expect titles(tab, ".gallery") == [] and stroke_count(tab) > 0
  tab.click("Put it back")
  expect titles(tab, ".gallery") == ["away / home"]
}

test "a card that's put back has its old place, and leaves no draft" {
  tab = open_tab("/")
  save(tab)
  tab.click("yeah")
  save(tab)
  tab.click("Delete away / home")
  tab.click("Put it back")
  expect titles(tab, ".gallery") == ["yeah", "away / home"] and titles(tab, ".drafts") == []
  tab.reload()
  expect titles(tab, ".gallery") == ["yeah", "away / home"] and titles(tab, ".drafts") == []
}

test "a design that's deleted, saved again and then put back is listed once" {
  tab = open_tab("/")
  save(tab)
  tab.click("Delete away / home")
  save(tab)
  tab.click("Put it back")
  expect titles(tab, ".gallery") == ["away / home"]
}

type Step = save | delete | put_back

test "however it's saved, deleted and put back, a design has one card or none" {
  tab = open_tab("/")
  var is_kept = false, offers = 0
  for step in [Step.save, :delete, each(Step.all), each(Step.all), each(Step.all)] {
    match step {
      :save => {
        save(tab, button: "Save to gallery")
        is_kept = true
      }
      :delete => if is_kept {
        tab.click("Delete away / home")
        (is_kept, offers) = (false, offers + 1)
      }
      :put_back => if offers > 0 {
        tab.press("f8")
        tab.press("enter")
        (is_kept, offers) = (true, offers - 1)
      }
    }

    wait(100ms)
    expect titles(tab, ".gallery").size == if is_kept { 1 } else { 0 }
  }
}

test "two tabs that save at the same time both keep their designs" {
  (first, second) = (open_tab("/"), open_tab("/"))
  second.click("yeah")
  for tab in [first, second] { tab.click("Check and save") }
  for tab in [first, second] { tab.click("Save to gallery") }
  wait(2s)
  expect titles(first, ".gallery").sorted() == ["away / home", "yeah"]
    and titles(second, ".gallery") == titles(first, ".gallery")
}

test "two tabs that save the same design list it once" {
  (first, second) = (open_tab("/"), open_tab("/"))
  for tab in [first, second] { tab.click("Check and save") }
  for tab in [first, second] { tab.click("Save to gallery") }
  wait(2s)
  expect titles(first, ".gallery") == ["away / home"]
    and titles(second, ".gallery") == titles(first, ".gallery")
}

test "a save that fails isn't called a success, and can be tried again" {
  tab = open_tab("/")
  tab.set_storage_full(true)
  save(tab, button: "Save to gallery")
  wait(1s)
  expect tab.is_visible("Your changes couldn't be saved on this device.")
  expect not tab.is_visible("Added to your gallery.")

  tab.set_storage_full(false)
  save(tab, button: "Save to gallery")
  wait(1s)
  expect tab.is_visible("Added to your gallery.")
  tab.reload()
  wait(1s)
  expect titles(tab, ".gallery") == ["away / home"]
}

test "a design whose save failed has no card, and stays a draft until it's saved" {
  tab = open_tab("/")
  sketch_love_hate(tab)
  wait(1s)
  tab.set_storage_full(true)
  save(tab, button: "Save anyway")
  wait(1s)
  expect tab.is_visible("Your changes couldn't be saved on this device.")
  expect titles(tab, ".gallery") == [] and cards(tab, ".drafts") == ["love / hate: 10"]

  tab.set_storage_full(false)
  save(tab, button: "Save anyway")
  expect cards(tab, ".gallery") == ["love / hate: 10"] and cards(tab, ".drafts") == []
  tab.reload()
  expect cards(tab, ".gallery") == ["love / hate: 10"] and cards(tab, ".drafts") == []
}

test "whatever there was no room for, the cards are the stored ones, and the rest are drafts" {
  set_time_limit(120s)
  (tab, witness) = (open_tab("/"), open_tab("/"))
  tab.click("yeah")
  save(tab)
  tab.click("away / home")
  tab.click("Hold")
  if each(Step.save, :put_back) == :save {
    wait(1s)
    tab.set_storage_full(true)
    save(tab)
  } else {
    save(tab)
    tab.click("dear / idea")
    tab.click("Delete away / home")
    wait(1s)
    tab.set_storage_full(true)
    tab.click("Put it back")
  }

  wait(1s)
  expect titles(tab, ".gallery") == ["yeah"] and titles(witness, ".gallery") == ["yeah"]
  expect titles(tab, ".drafts") == ["away / home"]

  // The next change to the gallery does what it was asked to, and no more.
  tab.set_storage_full(false)
  (opened, saved, drafts): (Text?, List<Text>, List<Text>) = each(
    ("Open the draft away / home", ["away / home", "yeah"], []),
    ("dear / idea", ["dear / idea", "yeah"], ["away / home"]),
    (none, [], ["away / home"]),
  )

  if opened is some(button) {
    tab.click(button)
    save(tab)
  } else {
    tab.click("Delete yeah")
  }

  wait(1s)
  expect titles(tab, ".gallery") == saved and titles(witness, ".gallery") == saved
  expect titles(tab, ".drafts") == drafts
}

test "a record that can't be read is counted, and left stored" {
  tab = open_tab("/")
  tab.store_file("gallery/whole", dot_record)
  tab.store_file("gallery/damaged", dot_record[..40])
  tab.reload()
  wait(1s)
  expect titles(tab, ".gallery") == ["o"]
  expect tab.is_visible("1 design couldn't be read. It's still stored in this browser.")
  expect tab.stored_file("gallery/whole")?.text() == dot_record
  expect tab.stored_file("gallery/damaged")?.text() == dot_record[..40]
}

test "every stored record has a card or is counted, and saving and deleting leave it alone" {
  damaged: List<List<u8>> = [
    [],
    [0xff, 0xfe],
    concat(["null"]),
    concat([dot_record.replace(`"pull":0`, `"pull":11`)]),
    concat([dot_record.replace("fine", "quill")]),
  ]

  count = each(0, 2, 5)
  tab = open_tab("/")
  for i in 0..count { tab.store_file("gallery/{i}", damaged[i]) }
  tab.reload()
  save(tab)
  expect titles(tab, ".gallery") == ["away / home"]
  tab.click("Delete away / home")
  wait(1s)
  said = tab.texts(css(".gallery .unreadable"))
  if count == 0 {
    expect said == []
  } else {
    expect said == ["{count} designs couldn't be read. They're still stored in this browser."]
  }

  for i in 0..count { expect tab.stored_file("gallery/{i}")?.body == damaged[i] }
}

test "only the review's save adds a design, whatever else is pressed over a weak one" {
  set_time_limit(120s)
  tab = open_tab("/")
  save(tab)
  card = ink_in(tab, ".gallery")
  tab.click("Clear this one")
  for control in each(
    "Open away / home; Undo; Redo",
    "Turn away / home around; Replay; Guides; Eraser",
    "Delete away / home; Put it back",
    "Check and save; Download SVG; Keep drawing",
    "Check and save; a isn't drawn yet",
    "yeah; Pair the letters",
    "Clear the ink; Sketch this one; Sketch the rest",
  ).split_text("; ") {
    tab.click(control)
  }

  wait(1s)
  tab.reload()
  wait(1s)
  expect titles(tab, ".gallery") == ["away / home"] and ink_in(tab, ".gallery") == card
}

test "undoing Open brings back the slider and the nib" {
  tab = open_tab("/")
  save(tab)
  tab.click("yeah")
  tab.type("Nib", "Brush")
  set_pull(tab, 2)
  tab.click("Open away / home")
  tab.click("Undo")
  expect words_shown(tab) == "yeah/yeah"
  expect tab.value("Pull toward a compromise") == "2" and tab.value("Nib") == "brush"
}
