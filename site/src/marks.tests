import ./design { design_of, design_with, line }
import ./ink { at, seen_from }
import ./layout { Forms }
import ./pairing { Shape }
import ./words { Words }

test "the turned word's marks run from the far end, each over its own letter" {
  var design = design_of("nm", "uin")
  expect design.tiles.map(tile => tile.pairing.name()) == ["n and n", "m and ui"]
  design.sketch(0)

  found = marks(design, design.readings(0), :turned)
  expect found.map(mark => mark.reading.letter) == [:u, :i, :n]
  expect found.map(mark => (mark.tile, mark.verdict)) == [(1, :blank), (1, :blank), (0, :clear)]
  expect found[0].left == -design.half_width() and found[2].right == design.half_width()
  expect found[0].right == found[1].left and found[1].right == found[2].left
  ink = seen_from(:turned, design.strokes(0)).flatten()
  expect ink.all(point => found[2].left < point.x < found[2].right)
}

test "marks lie side by side, each around its own letter's guide" (
  words: Words,
  shapes: List<Shape>,
  forms: Forms,
  side: Side,
) {
  design = design_with(words, shapes, forms)
  found = marks(design, design.readings(0), side)
  var guides = seen_from(side, design.guide(side)), reached = -design.half_width()
  for mark in found {
    expect mark.left == reached
    reached = mark.right

    before = guides.size
    guides.retain(stroke => not stroke.all(point => mark.left < point.x < mark.right))
    expect guides.size < before
  }

  expect reached == design.half_width() and guides.is_empty()
}

test "a letter that's in a word twice is doubted only where it's weak or blank" {
  var design = design_of("nnn", "uuu")
  design.sketch(0)
  design.draw(line(at(-300, 0), at(300, 0)))
  expect doubtful(design, 0, :upright).map(it => (it.tile, it.verdict)) == [(1, :weak), (2, :blank)]
  expect doubtful(design, 0, :turned).map(it => (it.tile, it.verdict)) == [(2, :blank), (1, :weak)]
}
