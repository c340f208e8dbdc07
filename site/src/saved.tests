import ./design { design_of, line }
import ./ink { at }

test "a design comes back from its text as it was" {
  var design = design_of("noon", "sun")
  design.choose_forms(2, Forms { upright: [1, 2], turned: [1] })
  design.sketch(0)
  design.draw(line(at(-200, -400), at(4300, 1200)))

  text = json.encode(Saved(design, 7, :brush))
  saved = json.decode<Saved>(text)
  expect saved.design() == design and saved.pull == 7 and saved.nib == :brush
}

test "ink stays with its own pairing when two have the same letters" {
  var design = design_of("ooo", "")
  design.draw([at(design.center(1), 0)])
  expect Saved(design, 0, :broad).design() == design
}

test "a record whose tiles aren't those of its words is refused" {
  saved = Saved(design_of("no", "on"), 0, :broad)
  expect Saved { ..saved, upright: "now" }.design() is none
  expect Saved { ..saved, turned: "42" }.design() is none
  expect Saved { ..saved, tiles: [] }.design() is none
}

test "any tile that's saved can be shown and saved again" (tile: SavedTile, pull: Pull) {
  saved = Saved {
    upright: "m",
    turned: "on",
    tiles: [SavedTile { ..tile, shape: :one_to_two }],
    pull,
    nib: :fine,
  }

  design = saved.design() else panic("the shape fits")
  expect design.strokes(pull).size == design.tiles[0].drawn().size
  expect Saved(design, pull, :fine).design() == design
}
