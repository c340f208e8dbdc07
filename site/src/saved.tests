import ./design { design_of, design_with, line }
import ./ink { at }

fn record_of(design: Design, pull: Pull = 0, nib: Nib = :broad) -> Saved {
  Saved(Artwork { design, pull, nib })
}

test "a design comes back from its text as it was" {
  var design = design_of("noon", "sun")
  design.choose_forms(2, Forms { upright: [1, 2], turned: [1] })
  design.sketch(0)
  design.draw(line(at(-200, -400), at(4300, 1200)))

  text = json.encode(record_of(design, pull: 7, nib: :brush))
  saved = json.decode<Saved>(text)
  expect saved.design() == design and saved.pull == 7 and saved.nib == :brush
}

test "ink stays with its own pairing when two have the same letters" {
  var design = design_of("ooo", "")
  design.draw([at(design.center(1), 0)])
  expect record_of(design).design() == design
}

test "a record whose tiles aren't those of its words is refused" {
  saved = record_of(design_of("no", "on"))
  expect Saved { ..saved, upright: "now" }.design() is none
  expect Saved { ..saved, turned: "42" }.design() is none
  expect Saved { ..saved, tiles: [] }.design() is none
}

test "any tile that's saved can be shown and saved again" (tile: SavedTile, pull: Pull) {
  saved = Saved {
    upright: "m",
    turned: "on",
    tiles: [SavedTile { ..tile, shape: :one_to_two }],
    pull,
    nib: :fine,
  }

  design = saved.design() else panic("the shape fits")
  expect design.strokes(pull).size == design.tiles[0].drawn().size
  expect record_of(design, pull: pull, nib: :fine).design() == design
}

test "a record's words are read strictly, and aren't tidied as typed ones are" {
  saved = record_of(design_of("no", "on"))
  expect Saved { ..saved, upright: each("No", "n o", "nö", "") }.design() is none
}

test "ink at the very limit of a record can be given wider or narrower forms" {
  drawn: PackedInk = [[32_767, 32_767, -32_768, -32_768]]
  tile = SavedTile { shape: :one_to_one, upright_forms: [1], turned_forms: [1], drawn }
  saved = Saved { upright: "a", turned: "a", tiles: [tile], pull: 0, nib: :fine }
  var design = saved.design() else panic("the shape fits")
  design.choose_forms(0, Forms { upright: [each(0, 2, 3)], turned: [2] })
  expect opens_as_it_was_saved(Artwork { design, pull: 0, nib: :fine })
}

test "a record from before there were holds opens with none" {
  tile = `{"shape":"one_to_one","upright_forms":[0],"turned_forms":[0],"drawn":[[90,-700,0,700]]}`
  text = `{"upright":"l","turned":"l","pull":9,"nib":"fine","tiles":[` + tile + "]}"
  design = json.decode<Saved>(text).design() else panic("the shape fits")
  expect not design.tiles[0].is_held and design.strokes(0) == [[at(90, -700), at(0, 700)]]
}

test "a record can't hold a blank pairing" {
  saved = record_of(design_of("l", "l"))
  edited = Saved { ..saved, tiles: [SavedTile { ..saved.tiles[0], is_held: true }] }
  expect edited.design() == design_of("l", "l")
}

type Edit =
  | draw(from: (i8, i8), to: (i8, i8))
  | erase(place: (i8, i8))
  | sketch(tile: u8)
  | choose_forms(tile: u8, forms: Forms)
  | hold(tile: u8)
  | release(tile: u8)

type Edits = List<Edit> where it.size <= 6

// These reach a little beyond the widest view, in each direction.
fn on_sheet(place: (i8, i8)) -> Point { at(Int(place.0) * 130, Int(place.1) * 10) }

// The claim says nothing of an edit or an opening that panics.
test "a design can be saved and opened after any edits" (
  words: Words,
  shapes: List<Shape>,
  edits: Edits,
  pull: Pull,
  nib: Nib,
) {
  set_time_limit(120s)
  var design = design_with(words, shapes, Forms {})
  for step in edits {
    match step {
      :draw(from, to) => design.draw(line(on_sheet(from), on_sheet(to)))
      :erase(place) => design.erase([on_sheet(place)], pull)
      :sketch(tile) => design.sketch(Int(tile) % design.tiles.size)
      :choose_forms(tile, forms) => design.choose_forms(Int(tile) % design.tiles.size, forms)
      :hold(tile) => design.hold(Int(tile) % design.tiles.size, pull)
      :release(tile) => design.release(Int(tile) % design.tiles.size)
    }
  }

  expect opens_as_it_was_saved(Artwork { design, pull, nib })
}
