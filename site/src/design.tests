import ./ink { at, draw_line }

pub fn design_of(first: Str, second: Str) -> Design {
  Design(Words.parse(first, second) catch _ { panic("a test's words can be paired") }, [])
}

// This takes the forms as they're given, which is far quicker than searching for the best.
pub fn design_with(words: Words, shapes: [Shape], forms: Forms) -> Design {
  tiles = pair_up(words, shapes).map(pairing => Frozen.of(Tile(pairing, forms)))
  Design(words, shapes, spare: tiles)
}

pub fn line(from: Point, to: Point) -> Stroke {
  var stroke: Stroke = [from]
  draw_line(edit stroke, to, 40.0)
  stroke
}

fn stroke_counts(design: Design) -> List<Int> { design.tiles.map(tile => tile.drawn().size) }

test "the tiles lie side by side, about the origin" {
  // Each has an n or a u, which is 640 wide, and a margin of 160 on each side.
  design = design_of("nun", "unu")
  expect design.half_width() == 1440 and design.edges() == [-480, 480]
  expect [design.center(0), design.center(1), design.center(2)] == [-960, 0, 960]
}

test "a stroke is kept by the tile that it's drawn in, and shown where it was drawn" {
  var design = design_of("nun", "unu")
  stroke = line(at(700, -500), at(700, 500))
  design.draw(stroke)
  expect stroke_counts(design) == [0, 0, 1]
  expect design.tiles[2].drawn()[0][0] == at(-260, -500)
  expect design.strokes(0) == [stroke]
}

test "a joined stroke stays joined, however hard it's pulled" {
  var design = design_of("nun", "unu")
  design.sketch_the_rest()
  design.draw(line(at(-800, 300), at(800, -300)))
  expect design.strokes(10) != design.strokes(0)
  for tile in 0..2 {
    expect design.strokes_of(tile, 10).last()?.last()
      == design.strokes_of(tile + 1, 10).last()?.first()
  }
}

test "a wet stroke reads as it will when it's dry" {
  var design = design_of("nun", "unu")
  stroke = line(at(-320, -500), at(-320, 500))
  wet = design.readings(0, wet: stroke)
  expect wet[1].weaker() > 0 and wet[0].weaker() == 0
  design.draw(stroke)
  expect design.readings(0) == wet
}

test "the eraser takes the strokes that it touches where they're shown" {
  var design = design_of("n", "u")
  design.draw(line(at(-120, -500), at(-120, 500)))
  design.draw(line(at(320, -500), at(320, 500)))
  expect not is_rubbed(design.strokes(10)[0], [at(-120, 0)])

  design.erase([at(-120, 0)], 10)
  expect stroke_counts(design) == [2]
  design.erase([at(-320, 0)], 10)
  expect design.strokes(0) == [line(at(320, -500), at(320, 500))]
}

test "new words keep the ink of the pairings that they share, once each" {
  var design = design_of("no", "on")
  design.draw([at(design.center(1), 0)])
  expect stroke_counts(Design(Words.parse("oso", "oso"), [], spare: design.tiles)) == [1, 0, 0]
}

test "new forms redo an untouched sketch, but keep a drawing" {
  var design = design_of("n", "u")
  design.sketch(0)
  design.choose_forms(0, Forms { upright: [1], turned: [1] })
  expect stroke_counts(design) == [1]

  design.draw([at(0, 900)])
  design.choose_forms(0, Forms {})
  expect stroke_counts(design) == [2] and design.strokes(0)[1] == [at(0, 900)]
}
