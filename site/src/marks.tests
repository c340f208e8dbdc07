import ./design { design_of }
import ./ink { seen_from }

test "the turned word's marks run from the far end, each over its own letter" {
  var design = design_of("nm", "uin")
  expect design.tiles.map(tile => tile.pairing.name()) == ["n and n", "m and ui"]
  design.sketch(0)

  found = marks(design, design.readings(0), :turned)
  expect found.map(mark => mark.reading.letter) == [:u, :i, :n]
  expect found.map(mark => (mark.tile, mark.verdict)) == [(1, :blank), (1, :blank), (0, :clear)]
  expect found[0].left == -design.half_width() and found[2].right == design.half_width()
  expect found[0].right == found[1].left and found[1].right == found[2].left
  ink = seen_from(:turned, design.strokes(0)).flatten()
  expect ink.all(point => found[2].left < point.x < found[2].right)
}
