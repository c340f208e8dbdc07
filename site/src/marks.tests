import ./design { design_of, design_with, line }
import ./ink { at, seen_from }
import ./layout { Forms }
import ./pairing { Shape }
import ./words { Words }

test "the turned word's marks run from the far end, each over its own letter" {
  var design = design_of("nm", "uin")
  expect design.tiles.map(tile => tile.pairing.name()) == ["n and n", "m and ui"]
  design.sketch(0)

  found = marks(design, design.readings(0), :turned)
  expect found.map(mark => mark.reading.letter) == [:u, :i, :n]
  expect found.map(mark => (mark.tile, mark.verdict)) == [(1, :blank), (1, :blank), (0, :clear)]
  expect found[0].left == -design.half_width() and found[2].right == design.half_width()
  expect found[0].right == found[1].left and found[1].right == found[2].left
  ink = seen_from(:turned, design.strokes(0)).flatten()
  expect ink.all(point => found[2].left < point.x < found[2].right)
}

test "marks lie side by side, each around its own letter's guide" (
  words: Words,
  shapes: List<Shape>,
  forms: Forms,
  side: Side,
) {
  design = design_with(words, shapes, forms)
  found = marks(design, design.readings(0), side)
  var guides = seen_from(side, design.guide(side)), reached = -design.half_width()
  for mark in found {
    expect mark.left == reached
    reached = mark.right

    before = guides.size
    guides.retain(stroke => not stroke.all(point => mark.left < point.x < mark.right))
    expect guides.size < before
  }

  expect reached == design.half_width() and guides.is_empty()
}

test "a letter that's in a word twice is doubted only where it's weak or blank" {
  var design = design_of("nnn", "uuu")
  design.sketch(0)
  design.draw(line(at(-300, 0), at(300, 0)))
  expect doubtful(design, 0, :upright).map(it => (it.tile, it.verdict)) == [(1, :weak), (2, :blank)]
  expect doubtful(design, 0, :turned).map(it => (it.tile, it.verdict)) == [(2, :blank), (1, :weak)]
}

// The dot is drawn in the margin of "n" against "u", and then the words grow on both sides of it.
fn with_stray_dot(x: Int) -> Design {
  var design = design_of("n", "u")
  design.sketch(0)
  design.draw([at(x, -1100)])
  design.paired_anew(Words.parse("unu", "nun"), [])
}

fn misplaced(design: Design, pull: Pull, side: Side) -> List<Int> {
  doubtful(design, pull, side).filter(mark => mark.is_out_of_place).map(mark => mark.tile)
}

test "a pairing is out of place from the very middle of either neighbor, at any pull" {
  design = with_stray_dot(0)
  expect design.center(0) == -960 and design.center(2) == 960
  (direction, pull, side) = (each(-1, 1), each(0, 10), each(Side.all))
  expect misplaced(with_stray_dot(959 * direction), pull, side) == []
  expect misplaced(with_stray_dot(960 * direction), pull, side) == [1]
  expect misplaced(with_stray_dot(4000 * direction), pull, side) == [1]
}

test "flourishes into the empty margins aren't out of place" {
  var design = design_of("nun", "unu")
  design.draw(line(at(-9000, 0), at(9000, 0)))
  expect misplaced(design, 0, each(Side.all)) == []
}

test "every letter of a pairing that's out of place is listed so, with anything else that's wrong" {
  var design = design_of("m", "ui")
  design.draw(line(at(-3000, 0), at(-2900, 0)))
  design = design.paired_anew(Words.parse("nm", "uin"), [])
  expect doubtful(design, 0, :turned).map(it => it.remark()) == [
    "is out of place, and isn't drawn yet",
    "is out of place, and is hard to read",
    "isn't drawn yet",
  ]
}
