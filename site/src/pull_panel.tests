import test_tabs { css, open_tab, wait }
import ./helpers { ink_in, scores, set_pull, wait_for_replay }
import ./ink { Side, Stroke, seen_from }
import ./marks { marks }
import ./nib { outline }
import ./opening { opening_design }
import ./outlines { Outline }

with test_tabs

fn outlined(strokes: [Stroke]) -> List<Outline> {
  strokes.map(stroke => Outline(outline(stroke, :broad)))
}

fn outlines_in(file: Str) -> List<Outline> {
  file.split_text("<path d=\"").list()[1..].map(rest => Outline(rest.cut('"').0))
}

// The claims stop at what the design hands over, and this takes it from there to the page.
test "the views, the review, the download and the card all have the ink of the slider's notch" {
  set_time_limit(120s)
  pull = each(0..=full_pull)
  design = opening_design()
  strokes = design.strokes(pull)
  expect pull == 0 or strokes != design.strokes(pull - 1)

  tab = open_tab("/")
  wait_for_replay()
  set_pull(tab, pull)
  for side in Side.all {
    letters = marks(design, design.readings(pull), side)
    expect ink_in(tab, ".{side.name} .paper") == outlined(seen_from(side, strokes))
    expect scores(tab, side)
      == letters.map(it => "{it.reading.letter.name} {it.reading.score / 10}%")
  }

  tab.click("Check and save")
  for side in Side.all {
    weak = marks(design, design.readings(pull), side).filter(it => it.reading.score < 750)
    expect ink_in(tab, ".proof.{side.name}") == outlined(seen_from(side, strokes))
    expect tab.texts(css(".proof.{side.name} li b")) == weak.map(it => Text(it.reading.letter.name))
  }

  tab.click("Download SVG")
  expect outlines_in(tab.downloads()[0].text()) == outlined(strokes)
  tab.click(css(".review .primary"))
  wait(1s)
  expect ink_in(tab, ".gallery") == outlined(strokes)
}
