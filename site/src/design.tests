import ./ink { at, draw_line }
import ./words { Letter }

pub fn design_of(first: Str, second: Str) -> Design {
  Design(Words.parse(first, second) catch _ { panic("a test's words can be paired") }, [])
}

// This takes the forms as they're given, which is far quicker than searching for the best.
pub fn design_with(words: Words, shapes: [Shape], forms: Forms) -> Design {
  tiles = pair_up(words, shapes).map(pairing => Frozen.of(Tile(pairing, forms)))
  Design.of_tiles(words, tiles)
}

pub fn line(from: Point, to: Point) -> Stroke {
  var stroke: Stroke = [from]
  draw_line(edit stroke, to, 40.0)
  stroke
}

pub fn stroke_counts(design: Design) -> List<Int> { design.tiles.map(tile => tile.drawn().size) }
pub fn holds(design: Design) -> List<Bool> { design.tiles.map(tile => tile.is_held) }

test "the tiles lie side by side, about the origin" {
  // Each has an n or a u, which is 640 wide, and a margin of 160 on each side.
  design = design_of("nun", "unu")
  expect design.half_width() == 1440 and design.edges() == [-480, 480]
  expect [design.center(0), design.center(1), design.center(2)] == [-960, 0, 960]
}

test "a stroke is kept by the tile that it's drawn in, and shown where it was drawn" {
  var design = design_of("nun", "unu")
  stroke = line(at(700, -500), at(700, 500))
  design.draw(stroke)
  expect stroke_counts(design) == [0, 0, 1]
  expect design.tiles[2].drawn()[0][0] == at(-260, -500)
  expect design.strokes(0) == [stroke]
}

test "a joined stroke stays joined, however hard it's pulled" {
  var design = design_of("nun", "unu")
  design.sketch_the_rest()
  design.draw(line(at(-800, 300), at(800, -300)))
  expect design.strokes(10) != design.strokes(0)
  for tile in 0..2 {
    expect design.strokes_of(tile, 10).last()?.last()
      == design.strokes_of(tile + 1, 10).last()?.first()
  }
}

test "a stem that's joined to the letter before, and a little off center, is still its own letter" {
  var design = design_with(Words.parse("ol", "lo"), [], Forms {})
  stem = design.center(1) - 45
  design.draw(
    line(at(design.center(0), 400), at(stem, -1000)) + line(at(stem, -960), at(stem, 500))
  )
  expect stroke_counts(design) == [1, 1]
}

// The wide guide is painted this far to each side of its skeleton (sheet.css).
const guide_reach = 65

test "ink on a guide goes to that guide's pairing, wherever the stroke comes from or goes" (
  words: Words,
  shapes: List<Shape>,
  forms: Forms,
  side: Side,
) {
  design = design_with(words, shapes, forms)
  edges = design.edges()
  for i, tile in design.tiles {
    across = seen_from(side, tile.layout().guide(side)).flatten().map(point => point.x).sorted()
    for x in [across[0] - guide_reach, across[across.size - 1] + guide_reach] {
      on_guide = at(design.center(i) + x, 0)
      for other in 0..design.tiles.size {
        elsewhere = at(design.center(other), 100)
        for stroke in [[elsewhere, on_guide], [on_guide, elsewhere]] {
          expect cut(stroke, edges).any(piece => piece.tile == i and piece.stroke.has(on_guide))
        }
      }
    }
  }
}

test "a wet stroke reads as it will when it's dry" {
  var design = design_of("nun", "unu")
  stroke = line(at(-320, -500), at(-320, 500))
  wet = design.readings(0, wet: stroke)
  expect wet[1].weaker() > 0 and wet[0].weaker() == 0
  design.draw(stroke)
  expect design.readings(0) == wet
}

test "the eraser takes the strokes that it touches where they're shown" {
  var design = design_of("n", "u")
  design.draw(line(at(-120, -500), at(-120, 500)))
  design.draw(line(at(320, -500), at(320, 500)))
  expect not is_rubbed(design.strokes(10)[0], [at(-120, 0)])

  design.erase([at(-120, 0)], 10)
  expect stroke_counts(design) == [2]
  design.erase([at(-320, 0)], 10)
  expect design.strokes(0) == [line(at(320, -500), at(320, 500))]
}

test "the eraser takes just the strokes that it touches, from any pairing" (
  dots: List<(i8, i8)>,
  path: List<(i8, i8)>,
  pull: Pull,
) {
  var design = design_with(Words.parse("nun", "unu"), [], Forms {})
  for (x, y) in dots.first_items(6) { design.draw([at(Int(x) * 10, Int(y))]) }
  eraser = path.map(((x, y)) => at(Int(x) * 10, Int(y)))

  var expected = List<Stroke>()
  drawn = design.strokes(0)
  for i, shown in design.strokes(pull) {
    gaps = eraser.map(point => (point.x - shown[0].x).pow(2) + (point.y - shown[0].y).pow(2))
    if gaps.all(gap => gap > 110 * 110) { expected.push(drawn[i]) }
  }

  design.erase(eraser, pull)
  expect design.strokes(0) == expected
}

test "new words keep the ink of the pairings that they share, once each" {
  var design = design_of("no", "on")
  design.draw([at(design.center(1), 0)])
  expect stroke_counts(design.paired_anew(Words.parse("oso", "oso"), [])) == [0, 0, 1]
}

test "when a word loses its first letter, the same letter further on keeps its own ink" {
  var design = design_of("noon", "")
  design.draw([at(design.center(0), -300)])
  design.draw([at(design.center(3), 300)])
  expect design.paired_anew(Words.parse("oon", "noo"), []).tiles == design.tiles[1..]
}

test "new forms redo an untouched sketch, but keep a drawing" {
  var design = design_of("n", "u")
  design.sketch(0)
  design.choose_forms(0, Forms { upright: [1], turned: [1] })
  expect stroke_counts(design) == [1]

  design.draw([at(0, 900)])
  design.choose_forms(0, Forms {})
  expect stroke_counts(design) == [2] and design.strokes(0)[1] == [at(0, 900)]
}

test "held ink is what was shown, at every notch, and is corrected from there once it's released" {
  var design = design_of("ln", "ul")
  design.draw(line(at(design.center(0) - 130, -700), at(design.center(0) + 130, 700)))
  (drawn, shown) = (design.strokes(0), design.strokes(3))
  for tile in 0..2 { design.hold(tile, 3) }
  expect shown != drawn and holds(design) == [true, false]
  for pull in 0..=10 { expect design.strokes(pull) == shown }

  design.release(0)
  expect holds(design) == [false, false]
  expect design.strokes(0) == shown and design.strokes(10) != shown
}

test "the pen and the eraser work in a held pairing, which is released once it's blank" {
  var design = design_of("l", "l")
  (left, right) = (line(at(-130, -700), at(130, 700)), line(at(200, -500), at(200, 500)))
  design.draw(left)
  design.hold(0, 0)
  design.draw(right)
  expect design.strokes(10) == [left, right]
  design.erase([at(0, 0)], 10)
  expect design.strokes(10) == [right] and holds(design) == [true]

  if each(true, false) { design.erase([at(200, 0)], 10) } else { design.clear(0) }
  design.draw(left)
  expect holds(design) == [false] and design.strokes(10) != [left]
}

test "new forms stretch a held sketch, and new words keep its hold" {
  var design = design_of("n", "u")
  design.sketch(0)
  design.hold(0, 0)
  design.choose_forms(0, Forms { upright: [1], turned: [1] })
  expect stroke_counts(design) == [2] and holds(design) == [true]
  expect holds(design.paired_anew(Words.parse("on", "uo"), [])) == [false, true]
}

// With just two letters to choose from, the same pairing often comes up more than once.
type Spot { shape: Shape, is_o: Bool, is_drawn: Bool }
type Row = List<Spot> where 1 <= it.size <= 5

fn words_of(row: [Spot]) -> Words {
  letters = row.map(spot => if spot.is_o { Letter.o } else { Letter.l })
  var upright = List<Letter>(), turned = List<Letter>()
  for i, spot in row {
    upright += List.filled(spot.shape.upright, letters[i])
    turned = List.filled(spot.shape.turned, letters[i]) + turned
  }

  Words { upright, turned }
}

// Each drawn pairing has a dot at a height of its own, by which its ink can be told apart.
fn design_from(row: [Spot]) -> Design {
  var design = design_with(words_of(row), row.map(spot => spot.shape), Forms {})
  for i, spot in row {
    if spot.is_drawn { design.draw([at(design.center(i), 100 * i)]) }
  }

  design
}

test "ink is never copied, or dropped while a pairing of its letters is left blank" (
  before: Row,
  after: Row,
) {
  set_time_limit(120s)
  design = design_from(before)
  changed = design.paired_anew(words_of(after), after.map(spot => spot.shape))
  for tile in design.tiles {
    if tile.is_blank() { continue }
    alike = changed.tiles.filter(other => other.pairing == tile.pairing)
    expect alike.count(other => other == tile) == 1
      or (not alike.has(tile) and alike.all(other => not other.is_blank()))
  }
}

test "a drawn pairing stays where it is when only the pairings around it change" (
  row: Row,
  is_first_split: Bool,
  is_last_split: Bool,
) {
  set_time_limit(120s)

  // "ooo" can be three pairings or two, so the same words are paired in two ways at either end.
  split = List.filled(3, Spot { shape: :one_to_one, is_o: true, is_drawn: true })
  merged: List<Spot> = [
    Spot { ..split[0], shape: :one_to_two },
    Spot { ..split[0], shape: :two_to_one },
  ]
  (first, new_first) = if is_first_split { (split, merged) } else { (merged, split) }
  (last, new_last) = if is_last_split { (split, merged) } else { (merged, split) }
  middle = row.first_items(3)

  design = design_from(first + middle + last)
  changed = design.paired_anew(design.words, (new_first + middle + new_last).map(it => it.shape))
  for i, spot in middle {
    expect not spot.is_drawn or changed.tiles[new_first.size + i] == design.tiles[first.size + i]
  }
}

test "a drawn pairing stays with its letters when others are added or cut at one end" (
  row: Row,
  extra: Spot,
  is_at_start: Bool,
) {
  set_time_limit(120s)

  // No other pairing has an s, so there's no doubt about which end has changed.
  (words, shapes) = (words_of(row), row.map(spot => spot.shape))
  (upright, turned) =
    (List.filled(extra.shape.upright, Letter.s), List.filled(extra.shape.turned, Letter.s))
  design = design_from(row)
  longer = if is_at_start {
    design.paired_anew(
      Words { upright: upright + words.upright, turned: words.turned + turned },
      [extra.shape] + shapes,
    )
  } else {
    design.paired_anew(
      Words { upright: words.upright + upright, turned: turned + words.turned },
      shapes + [extra.shape],
    )
  }

  expect longer.tiles[if is_at_start { 1 } else { 0 }..][..row.size] == design.tiles
  expect longer.paired_anew(words, shapes) == design
}
