// These read screenshots through a script, so they run only with `stet test --scripts`.
import test_tabs { BrowserTab, css, open_blank_tab, wait }
import ./helpers { drag, edges, save, set_pull }
import ./ink { Side }
import ./nib { Nib }
import ./pictures { Picture, Screenshots }

with test_tabs
with Screenshots = process("../drivers/screenshots.mjs")

// Each window is tall enough to show the gallery too.
table Screen | width: Int | is_dark: Bool {
  day        | 1280       | false
  night      | 1280       | true
  phone      | 390        | false
}

// Left as it was drawn, the example has a weak y, and turned around, a weak h and a weak m.
fn open_uncorrected(screen: Screen) -> BrowserTab {
  tab = open_blank_tab()
  tab.resize(screen.width, 1900)
  tab.set_dark_mode(screen.is_dark)
  tab.visit("/")
  set_pull(tab, 0)
  tab
}

fn views(tab: BrowserTab, name: Str) -> (Picture, Picture) {
  (Picture(tab, ".upright .paper", name), Picture(tab, ".turned .paper", name))
}

// Whether there's a wash behind each letter of a word, from left to right.
fn washes(picture: Picture, lines: [Int], side: Side) -> List<Bool> {
  seen = if side == :upright { lines.map(x => x) } else { lines.reversed().map(x => -x) }
  List.filled_by(seen.size - 1, i => picture.is_washed(seen[i], seen[i + 1]))
}

test "the views are painted a half turn apart, with a wash behind just the weak letters" {
  set_time_limit(120s)
  screen = each(Screen.all)
  tab = open_uncorrected(screen)
  (upright, turned) = views(tab, "views-{screen.name}")
  expect turned.is_half_turn_of(upright)
  expect washes(upright, edges(tab), :upright) == [false, false, false, true]
  expect washes(turned, edges(tab), :turned) == [true, false, true, false]
}

test "the views stay a half turn apart when they're corrected and close up, with any nib" {
  set_time_limit(120s)
  tab = open_uncorrected(:phone)
  set_pull(tab, 10)
  tab.click("Close up")
  for nib in ["Broad nib", "Brush", "Fine liner"] {
    tab.type("Nib", nib)
    (upright, turned) = views(tab, "close-up")
    expect turned.is_half_turn_of(upright)
  }
}

test "ink is painted where the pen went, with no hole where it crosses itself" {
  set_time_limit(120s)
  tab = open_uncorrected(:day)
  tab.click("Clear the ink")

  // This is a figure 4, which no turn or mirror leaves the same.
  drag(tab, :turned, [(3600, 900), (3600, -300), (2800, 500), (3900, 500)])
  tab.hover("Undo")
  (upright, turned) = views(tab, "four")
  for (x, y) in [(3600, 850), (3600, 0), (3200, 100), (3200, 500), (3600, 500), (3850, 500)] {
    expect turned.has_ink_at(x, y) and upright.has_ink_at(-x, -y)
    expect not turned.has_ink_at(-x, -y) and not upright.has_ink_at(x, y)
  }

  expect not turned.has_ink_at(3380, 260) and not upright.has_ink_at(-3380, -260)
}

test "the review is painted a half turn apart, with a wash behind just the weak letters" {
  set_time_limit(120s)
  screen = each(Screen.all)
  tab = open_uncorrected(screen)
  lines = edges(tab)
  tab.click("Check and save")
  wait(2s)
  upright = Picture(tab, ".proof.upright svg", "review-{screen.name}")
  turned = Picture(tab, ".proof.turned svg", "review-{screen.name}")
  expect turned.is_half_turn_of(upright)
  expect washes(upright, lines, :upright) == [false, false, false, true]
  expect washes(turned, lines, :turned) == [true, false, true, false]
}

test "a card in the gallery is painted a half turn around once it's pressed" {
  set_time_limit(120s)
  tab = open_uncorrected(:day)
  save(tab, button: "Save anyway")
  wait(2s)
  before = Picture(tab, ".gallery .picture svg", "card")
  tab.click("Turn away / home around")
  wait(2s)
  expect Picture(tab, ".gallery .picture svg", "card").is_half_turn_of(before)
  expect not before.is_half_turn_of(before)
}

test "the download is painted like the review's upright picture, without its highlights" {
  set_time_limit(120s)
  (nib, has_dot) = (each(Nib.all), each(false, true))
  tab = open_uncorrected(:day)
  tab.type("Nib", nib.label)
  if has_dot { drag(tab, :upright, [(0, -950)]) } else { set_pull(tab, 9) }
  tab.click("Check and save")
  tab.click("Download SVG")
  wait(2s)
  expect (tab.count(css(".proof.upright .highlight")) > 0) == has_dot

  review = Picture(tab, ".proof.upright svg", "review-{nib.name}-{has_dot}")
  file = review.file_in_place(tab.downloads()[0].text(), "download-{nib.name}-{has_dot}")
  expect file.has_same_ink_as(review) and file.has_only_ink_of(review)
  expect file.has_ink_at(0, -950) == has_dot
}
